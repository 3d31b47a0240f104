706f6f6c696e6701810000000000000083fc014b15149e882b0a96610664d77e009499cbeeebd1eca2030094deac30b8
41014163c0b8cb41014164c0b8cb60620083f27f56d43be26241614162024002620182f60908816241634164c0a5e600
0200a402c1a0deac44636f6465416144636f6465416244636f6465416544636f646541666244636f646582cf3ab8cb00
024b98a7d6
