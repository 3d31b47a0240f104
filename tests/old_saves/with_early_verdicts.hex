706f6f6c696e6701f90000000000000084fc014b15149e9db9882b0a96610664d77e009499cbeeebd1eca4030094deac30b8
41014163c0b8cb41014164c0b8cb41054167c0b8cb4203054168c0cf3a60660083f27f56d43be2624161416202400483f27f
56d43be2624169416a02400283f27f56d43be26241654166024006660182f60908816241634164c0a5e60382f60908816241
674168c0182f0582f6090881614167c0a5e6000200a602c1a0deac44636f6465416144636f6465416244636f646541654463
6f6465416644636f6465416944636f6465416a6244636f646582cf3ab8cb02192e0182084fc95c6441624200004166420001
6244636f646582cf3ab8cb02192c013293c10e
