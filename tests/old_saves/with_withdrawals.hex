706f6f6c696e67019f0000000000000083fc014b15149e882b0a96610664d77e009499cbeeebd1ec6062416241676404
83f27f56d43be262416341640041010583f27f56d43be2624165416600410203660082f60908816241614162c0182f01
82f60908816241634164c0182f0282f60908816241654166c0182f010200a602c1a0deac44636f6465416144636f6465
416344636f6465416444636f6465416544636f6465416644636f64654168607dc654fd
