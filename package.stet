stet 55 sha384:26ddffcae810c9e652173bd82c143449b901fbec22662ef3d37be99e9c436ea6b13803723d2f2c6d0cbd96cded67af8a

// All that each program may access.
limits src/main.stet
  may read args, /proc/self/status, /proc/self/limits
  // A script's secrets go beside it, wherever --script puts that.
  may edit anything
  may run /usr/bin/prlimit *, /bin/cp -a --reflink=auto -- *, /bin/chmod -R u+rwx -- *
  only src/trial may use exec.any_program

limits src/record/main.stet
  may read /proc
  may edit $1
  may run /usr/bin/env *
  only src/record/main may use exec.any_program
