stet 55 sha384:26ddffcae810c9e652173bd82c143449b901fbec22662ef3d37be99e9c436ea6b13803723d2f2c6d0cbd96cded67af8a

// All that this program may access. If its code needs more, stet check says what to add.
limits src/main.stet
  // A board is set aside beside its file, which may be anywhere. No narrower entry covers that,
  // so the claims at the top of src/main.stet say where it saves.
  may edit anything
  may read /etc/localtime, /usr/share/zoneinfo
  only src/board_file, src/access may use files except files.read
  only src/board_file may use file_details.resolve_link
  nobody may use other opt-outs
