// Adds up the litres of milk that are poured onto a scale.
budget 100
cost load 1, store 2, add 1, multiply 4, divide 12, compare 1, logic 1, branch 1
cost wake 10, save 3, restore 3, commit 5
sensor scale cost 30
stored litres
while true {
  var poured = read(scale)
  litres += poured
}
