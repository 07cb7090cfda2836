stet 55 sha384:26ddffcae810c9e652173bd82c143449b901fbec22662ef3d37be99e9c436ea6b13803723d2f2c6d0cbd96cded67af8a

// All that this program may access. `config` is the meters' files, which the settings name.
limits src/main.stet
  may read args, config, /proc/sys/kernel/random/boot_id, /sys/bus/counter/devices
  may edit $--data, $FUELREC_DATA, /var/lib/fuelrec
  may listen on $--data/socket, $FUELREC_DATA/socket, /var/lib/fuelrec/socket
  may connect to $--data/socket, $FUELREC_DATA/socket, /var/lib/fuelrec/socket
  only src/journal may use server/wal
  only src/control may use network
