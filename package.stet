stet 55 sha384:26ddffcae810c9e652173bd82c143449b901fbec22662ef3d37be99e9c436ea6b13803723d2f2c6d0cbd96cded67af8a

// The rules file may name a folder on any disk, so the places can't be listed here.
limits src/main.stet
  may edit anything
  only src/disk, src/record may use files except files.read
  only src/disk may use system.any_path
