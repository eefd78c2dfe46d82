// Where a starred typo fires, what it spares, and why one is dropped.
import server/scenarios
import /src/main { Setup }

test "a starred typo is corrected in any word but those that it spares" with scenarios {
  setup = Setup {
    typos: "*tino -> *tion 80\n*'nt -> *n't 20\n*hte -> *the 10\nteh -> the 5",
    good: "Latino\nLatinos\ngelatinous\nnation\nTehran\nlighter\n",
    options: "--quiet",
  }

  expect setup.report() == """
    Corrected only when the word ends:
      line 4: teh -> the: "tehran" begins with it

    Corrected except in listed words:
      line 1: *tino -> *tion: spares "gelatino" and 1 more
      line 3: *hte -> *the: spares "lighte"


    """
  typed = """
    natino Statinos NATINO relatino
    Latino gelatinous 'latino' lighter x2tino my_natino
    Hte did'nt natinotino teh
    aaaaaaaaaaaaaaaaaaaaaaaaaatino
    aaaaaaaaaaaaaaaaaaaaaaaaaaatino

    """
  expect setup.replay(typed) == """
    1:6: "natino" sends 1 backspace and "on"
    1:14: "Statino" sends 1 backspace and "on"
    1:22: "NATINO" sends 1 backspace and "ON"
    1:31: "relatino" sends 1 backspace and "on"
    3:3: "Hte" sends 2 backspaces and "The"
    3:10: "did'nt" sends 2 backspaces and "n't"
    3:17: "natino" sends 1 backspace and "on"
    3:26: "teh\\n" sends 2 backspaces and "he\\n"
    4:30: "aaaaaaaaaaaaaaaaaaaaaaaaaatino" sends 1 backspace and "on"
    After 9 corrections, the screen shows:
    nation Stations NATION relation
    Latino gelatinous 'latino' lighter x2tino my_natino
    The didn't nationtino the
    aaaaaaaaaaaaaaaaaaaaaaaaaation
    aaaaaaaaaaaaaaaaaaaaaaaaaaatino

    """
}

test "a starred typo leaves a name in mixed capitals alone" with scenarios {
  setup = Setup {
    typos: "*ign -> *ing 50\n*hte -> *the 40\n*tino -> *tion 30\nadn -> and 20\n",
    good: "visit\nassign\nlaunch\ntemplate\n",
    options: "--quiet",
  }

  expect setup.report() == """
    Corrected except in listed words:
      line 1: *ign -> *ing: spares "assign"


    """
  typed = """
    visitAssign LaunchTemplate getHte getNatino JSONSign NAtino natinO 'getNatino'
    Natino NATINO 'Natino' natinoState aDn
    naT\u{8}tino

    """
  expect setup.replay(typed) == """
    2:6: "Natino" sends 1 backspace and "on"
    2:13: "NATINO" sends 1 backspace and "ON"
    2:21: "'Natino" sends 1 backspace and "on"
    2:29: "natino" sends 1 backspace and "on"
    2:38: "aDn" sends 1 backspace and "nd"
    3:8: "natino" sends 1 backspace and "on"
    After 6 corrections, the screen shows:
    visitAssign LaunchTemplate getHte getNatino JSONSign NAtino natinO 'getNatino'
    Nation NATION 'Nation' nationState and
    nation

    """
}

test "a starred typo spares a kept plain typo, and a word in quotes" with scenarios {
  typos = """
    *ign -> *ing 50
    beign -> begin 9
    usignn -> using 8
    desgin -> design 7
    goign -> goïng 6
    *s' -> *s 5
    """
  setup = Setup { typos, good: "beignet\ndogs\n", options: "--quiet" }
  expect setup.report() == """
    Corrected only when the word ends:
      line 2: beign -> begin: "beignet" begins with it

    Corrected except in listed words:
      line 1: *ign -> *ing: spares "beign" and 1 more
      line 6: *s' -> *s: spares "dogs'"

    Dropped:
      line 5: goign -> goïng: a correction can only have printable ASCII


    """
  expect setup.replay("beign usignn usign design goign dogs' cats' beignet\n") == """
    1:6: "beign " sends 3 backspaces and "gin "
    1:12: "usignn" sends 2 backspaces and "ng"
    1:31: "goign" sends 1 backspace and "ng"
    1:43: "cats'" sends 0 backspaces
    After 4 corrections, the screen shows:
    begin using usign design going dogs' cats beignet

    """
}

test "a starred typo that's part of a starred line is dropped" with scenarios {
  typos = """
    *ful -> *full 9
    *tin -> *tni 8
    *tino9 -> *tion 7
    *ei -> *ie 6
    *cie -> *CEIé 5
    *Ei -> *e 4
    teh -> the 3
    """
  expect Setup { typos, good: "other\n" }.report() == """
    Dropped:
      line 1: *ful -> *full: it's part of line 1
      line 2: *tin -> *tni: it's part of line 3
      line 3: *tino9 -> *tion: a typo can only have the letters a to z and apostrophes
      line 4: *ei -> *ie: it's part of line 5
      line 5: *cie -> *CEIé: a correction can only have printable ASCII
      line 6: *ei -> *e: it's part of line 5

    Kept 1 of 7 typos, in 11 of 2,048 bytes.

    """
}

test "a starred typo isn't the same as its plain one" with scenarios {
  typos = "*tino -> *tion 80\ntino -> tiny 7\ntio -> trio 6\n*Tino -> *tin 80"
  expect Setup { typos, good: "other\n", options: "--quiet" }.report() == """
    Dropped:
      line 4: *tino -> *tin: line 1 has the same typo, and is at least as frequent


    """
}
