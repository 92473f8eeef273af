// A village milk chiller. Farmers pour in their milk, and it's kept below 4.0 °C.

// Energy is in microjoules.
budget 100
cost load 1, store 2, add 1, multiply 4, divide 12, compare 1, logic 1, branch 1
cost wake 10, save 3, restore 3, commit 5

sensor card cost 25   // the farmer's number, or -1 if nobody is there
sensor scale cost 30  // litres
sensor probe cost 20  // tenths of a degree

action compressor(on) cost 40 repeatable
action print_receipt(farmer, cents) cost 60

const price = 42  // cents for a litre
const too_warm = 40

stored litres
stored owed[4]  // cents, for each farmer
stored deliveries
stored average_litres
stored warm_spells
stored warmest = -999

fn accept(farmer, poured) {
  var cents = poured * price
  litres += poured
  owed[farmer] += cents
  deliveries += 1
  average_litres = litres / deliveries
  print_receipt(farmer, cents)
}

while true {
  var farmer = read(card)
  if farmer >= 0 {
    var poured = read(scale)
    accept(farmer, poured)
  }

  var temperature = read(probe)
  if temperature > warmest { warmest = temperature }
  if temperature > too_warm { warm_spells += 1 }
  compressor(temperature > too_warm)
}
