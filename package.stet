stet 55 sha384:26ddffcae810c9e652173bd82c143449b901fbec22662ef3d37be99e9c436ea6b13803723d2f2c6d0cbd96cded67af8a

// The host's commands are shell lines with the user's own rights. A draft sits beside its
// destination, which a list of the paths in the arguments wouldn't cover.
limits src/main.stet
  may edit anything
  may run /bin/bash --norc -p -o pipefail -c -- *
  only src/draft may use system.Path.any_links
  only src/process may use exec.any_program
