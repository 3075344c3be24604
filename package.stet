stet 55 sha384:26ddffcae810c9e652173bd82c143449b901fbec22662ef3d37be99e9c436ea6b13803723d2f2c6d0cbd96cded67af8a

// All that this program may access. If its code needs more, stet check says what to add.
limits src/main.stet
  may read args, /dev/stdin, /proc/self/fdinfo/0
  may edit $--dir
  may connect to $SMTP, $SMTP_PLAIN
  only src/mailing/ may use network
  only src/storage/ may use files except files.read

// The layers, from the bottom up. A restricted one can't reach files or the network.
folder src/range restricted
folder src/verifier restricted
folder src/storage trusted
folder src/mailing trusted
