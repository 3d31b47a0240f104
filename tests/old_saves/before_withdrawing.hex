706f6f6c696e67014c0000000000000083fc014b15149e862b0a0664d77e0094eeebd1ec60620083f27f56d43be26241
614162024001600200a402c1a0deac44636f6465416144636f6465416244636f6465416344636f646541646034171966
