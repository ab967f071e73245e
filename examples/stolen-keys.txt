# The worst case: a thief gets a threshold of the founders' keys after they've left.
maintainers ann bo cy dee eve
founders 2 of ann bo cy

mirror honest
mirror thief lies usurp

client server uses honest thief  # has already moved on
client laptop uses honest thief  # returns to two valid chains
client captive uses thief        # only ever hears the thief

at 0 thief sleeps
at 0 laptop sleeps
at 0 captive sleeps
at 10 bo proposes 2 of cy dee eve
at 50 dee releases 1 alder
at 100 thief steals ann bo
at 100 thief wakes
at 100 server sleeps
at 150 server wakes
at 150 laptop wakes
at 150 captive wakes
end 200
