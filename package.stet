stet 55 sha384:26ddffcae810c9e652173bd82c143449b901fbec22662ef3d37be99e9c436ea6b13803723d2f2c6d0cbd96cded67af8a

// All that this program may access. If its code needs more, stet check says what to add.
limits src/main.stet
  // It only uses the files in its arguments, and a temporary folder. But with $TMPDIR and /tmp on a
  // list, every command would refuse an argument that goes through a link out of either.
  may edit anything
  may run anything  // An exam runs whatever collector the user names.
  only src/main, src/image_file, src/exam, src/round may use files
  only src/launch may use programs, exec.any_program, system.any_setting
