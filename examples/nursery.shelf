# Six toys on a nursery shelf, with a bookend in the middle of it.

song Frère Jacques
  tempo 132
  times 3
  phrase C4 D4 E4 C4 | C4 D4 E4 C4
  phrase E4 F4 G4:2 | E4 F4 G4:2
  phrase G4:1/2 A4:1/2 G4:1/2 F4:1/2 E4 C4 | G4:1/2 A4:1/2 G4:1/2 F4:1/2 E4 C4
  phrase C4 G3 C4:2 | C4 G3 C4:2
  part alto
  part soprano octave +1
  part tenor
  part bass octave -1

song Row, Row, Row Your Boat
  tempo 84
  times 3
  phrase C4 C4 | C4:2/3 D4:1/3 E4
  phrase E4:2/3 D4:1/3 E4:2/3 F4:1/3 | G4:2
  phrase C5:1/3 C5:1/3 C5:1/3 G4:1/3 G4:1/3 G4:1/3 | E4:1/3 E4:1/3 E4:1/3 C4:1/3 C4:1/3 C4:1/3
  phrase G4:2/3 F4:1/3 E4:2/3 D4:1/3 | C4:2
  part bow octave -1
  part middle
  part stern
  part gull octave +1

toy Bruno E2-C4 clock -0.6%
toy Moss G3-C5
toy Tansy G3-D5 clock +0.9%
toy Juniper G2-C6
toy Pip G4-C6
toy Wren F4-A5

# Only Tansy and Juniper can see round the bookend.
sight Bruno Moss Tansy
sight Tansy Juniper
sight Juniper Pip Wren

at 0:01 add Moss
at 0:03 add Tansy Juniper
at 0:05 add Pip
at 0:17 add Bruno
at 0:27 remove Moss    # the leader, in the middle of a phrase
at 0:36 add Wren
at 1:14 add Moss
end 1:46
