stet 56 sha384:658c0ceddce032c2ec93ad0d6c2df790ca35b82e3f3ce2910de0543e517042ed50e513aa28f6096ac7d51be6bb79e9c1

// The sites that the page may load from or send to. It checks each address against this as it runs (stet doc NEEDS, Pages).
limits site
  may connect to self

  // The readings are kept in one file, which is also the only one that can get a receipt or a key.
  only site/src/ui/saved may use Storage, site/src/invented.first_board
  only site/src/ui/saved, site/src/invented may use site/src/board.Board.submit
  only site/src/ui/saved may use site/src/lock.Lock.open

  // A visitor only gets a receipt by handing in a reading, and it only opens their comparison.
  only site/src/ui/visit may use site/src/ui/saved.submit
  only site/src/ui/comparison may use site/src/ui/saved.readings, site/src/ui/saved.contribution
  only site/src/ui/comparison may use site/src/ui/saved.current_name

  // No screen can try names on a copy of a covered reading.
  only site/src/ui/visit may use site/src/sheet.Sheet.uncover

ui site/
