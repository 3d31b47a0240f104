706f6f6c696e6701db0000000000000083fc014b15149e862b0a0664d77e0094eeebd1eca2030094deac30b841014161
c0b8cb4200014162c0cf3a660383f27f56d43be262416341640141020483f27f56d43be2624165416602400683f27f56
d43be2624167416800410506680082f60908816241614162c0182f0182f6090881614161c0a5e60282f6090881624163
4164c0182f0582f60908816241674168c0182f0200a702c1a0deac44636f6465416344636f6465416444636f64654165
44636f6465416644636f6465416744636f6465416844636f646541696244636f646582cf3ab8cb03192d01d9d1bef4
