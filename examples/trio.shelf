song Frère Jacques
  tempo 132
  phrase C4 D4 E4 C4
  phrase E4 F4 G4:2
  phrase G4:1/2 A4:1/2 G4:1/2 F4:1/2 E4 C4
  phrase C4 G3 C4:2
  part alto
  part soprano octave +1
  part bass after 2 octave -1

toy Moss G3-C5
toy Pip G4-C6 clock +0.8%
toy Bruno E2-C4

sight Moss Pip
sight Moss Bruno    # Pip and Bruno can't see each other
screen Hand Pip

at 9 add Bruno Hand
at 12 remove Hand
at 0:16 remove Moss
end 0:25
