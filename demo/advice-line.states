# The states of advice-line.pl, as NAME | LIMIT | TEMPLATE
Waiting for work | never | advice: idle (* served)
Ringing          | 900ms | advice: ringing call=*
Talking          | auto  | advice: talking to * call=*
Saving notes     | 1s    | advice: saving notes call=*
Looking up       | 2s    | advice: looking up * call=*
