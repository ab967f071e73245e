# Every founder leaves while a laptop sits in a drawer.
maintainers ann bo cy dee eve fay gus
founders 2 of ann bo cy

mirror fast
mirror slow lags 500

client laptop uses slow fast
client kiosk uses slow

at 0 laptop sleeps
at 10 ann releases 1 alder
at 150 bo proposes 2 of cy dee eve
at 250 dee proposes 3 of dee eve fay gus
at 350 fay releases 2 birch
at 550 laptop wakes
end 600
