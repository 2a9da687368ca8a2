# Two crowds far apart, a bad patch on the network, a mass teleport and a mass disconnect.
ticks 600
warmup 60

0 crowd fan 300 0 0 1000 4
0 crowd miner 100 20000 5000 600 2

100 loss 25
200 loss 2
300 teleport miner1* 250 250
400 disconnect fan2*
