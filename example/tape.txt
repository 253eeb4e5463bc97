# A start mark, 29 characters and a CRC.
size 32
mark 02
checksum crc16-xmodem
leader 00
