706f6f6c696e6701d40000000000000084fc014b15149e9db9882b0a96610664d77e009499cbeeebd1eca4030094deac
30b841014163c0b8cb41014164c0b8cb41034167c0b8cb41034168c0b8cb614161620583f27f56d43be2624165416600
410204680082f60908816241614162c0182f0182f60908816241634164c0a5e60282f60908816241654166c0182f0382
f60908816241674168c0a5e6010201a302c1a0deac44636f6465416244636f6465416544636f646541666244636f6465
82cf3ab8cb000282084fc95c64416242000041664200006244636f646582cf3ab8cb0000b273624d
