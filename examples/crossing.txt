# Ann and Bob run toward each other, and Cy, who stands between them, introduces them.
ticks 120

0 join ann -500 0
0 join bob 500 0
0 join cy 0 0
0 join dee -4000 300
0 join eve 0 -900

40 walk ann 10 0
40 walk bob -10 0

# Dee drops in beside Bob. Eve's link dies, and then she drops in beside Cy.
50 teleport dee 420 -30
20 loss eve 100
60 teleport eve 0 -40
70 disconnect eve
