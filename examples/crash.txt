# Job 7 is on page 0, which passes through three nodes without being saved.
1 submit 7 ada
2 start 7
3 charge 7 40
1 charge 7 2
1 sync

# Job 105 is on page 1. Node 3's change to it is never logged.
2 submit 105 bob
3 start 105

# Page 0 loses its newest copy. Page 1's survives on node 2, and stays in service.
crash 1 3
2 show 7
2 show 105

2 recover
2 finish 7
