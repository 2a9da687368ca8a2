# Ann and Bob walk toward each other, and Cy stands between them.
0 join ann -300 0
0 join bob 300 0
0 join cy 0 0
20 walk ann 5 0
20 walk bob -5 0

# Dee starts far away, and then drops in beside Cy.
0 join dee 0 2000
40 teleport dee 0 90
