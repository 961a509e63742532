filer's record of moves, version 1
de8670a1c05d6afa {"filing":{"batch":340820039952516,"time":"2027-01-07T13:59:25.691618Z","from":{"folder":{"base":"D","below":[]},"name":"a"},"to":{"folder":{"base":"../O","below":["a"]},"name":"a"},"titles":["all"],"likeness":{"size":1,"modified":"1000000000000"}}}
ba4d18dc2f339b3d {"filing":{"batch":340820039952516,"time":"2027-01-07T13:59:25.693110Z","from":{"folder":{"base":"D","below":[]},"name":"b"},"to":{"folder":{"base":"../O","below":["b"]},"name":"b"},"titles":["all"],"likeness":{"size":1,"modified":"1000000000000"}}}
69440237e695a989 {"undoing":{"number":2,"back":{"folder":{"base":"D","below":[]},"name":"b"},"tag":2117902024218522}}
61b1899bafb99454 {"ended":[2117902024218522,"done"]}
b1b3eea8b69307b3 {"undoing":{"number":1,"back":{"folder":{"base":"D","below":[]},"name":"a"},"tag":1078478025870769}}
2358d7b709d8ee6d {"ended":[1078478025870769,"done"]}
d4ab4fd8c9f7a4b1 {"released":[{"number":2,"back":{"folder":{"base":"D","below":[]},"name":"b"},"tag":2117902024218522}]}
d7ad30d13945dc46 {"filing":{"batch":3247612970679456,"time":"2027-01-07T13:59:25.705125Z","from":{"folder":{"base":"D","below":[]},"name":"b"},"to":{"folder":{"base":"../O","below":["b"]},"name":"b"},"titles":["all"],"likeness":{"size":1,"modified":"1000000000000"}}}
