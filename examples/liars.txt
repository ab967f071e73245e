# A laptop returns on a bad network to five lying mirrors and one honest one.
maintainers ann bo cy dee eve fay gus
founders 2 of ann bo cy

mirror honest
mirror skipper lies skip
mirror padder lies pad
mirror stripper lies strip
mirror rewinder lies rewind
mirror thief lies backdoor

client laptop uses skipper padder stripper rewinder thief honest

network delay 3
network loss 10%
network repeats 5%

at 0 laptop sleeps
at 10 ann releases 1 alder
at 150 bo proposes 2 of cy dee eve
at 300 dee proposes 3 of dee eve fay gus
at 450 fay releases 2 birch

# These keys meet the threshold of the only roster that the laptop knows.
at 500 thief steals ann bo
at 600 laptop wakes
end 800
