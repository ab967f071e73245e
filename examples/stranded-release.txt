# ann is cut off just as she publishes birch, so only the mirror hears of it. The laptop won't go
# back to alder, so those who endorsed birch have to see it through, for their successors to renew.
maintainers ann bo cy dee eve
founders 2 of ann bo cy

mirror hub
client laptop uses hub

at 0 ann releases 1 alder
at 30 ann releases 2 birch
at 35 network splits ann hub laptop
at 60 ann sleeps
at 60 network heals
at 70 bo proposes 2 of cy dee eve
end 1000
