stet 55 sha384:26ddffcae810c9e652173bd82c143449b901fbec22662ef3d37be99e9c436ea6b13803723d2f2c6d0cbd96cded67af8a

// All that this program may access. If its code needs more, stet check says what to add.
limits src/main.stet
  // Effects run in the folder of their sheet, which can be anywhere.
  may read anything
  // /dev/shm has the reminders of aborts, holds, skips and jumps, which can't depend on the disk.
  may edit $1, /dev/shm
  // A keeper inherits its socket, which no list can name. All sockets are in the show's folder.
  may listen on anything
  may connect to $1
  may run /bin/sh -c *, /proc/self/exe keep -- *
  only src/shell may use exec.any_shell
