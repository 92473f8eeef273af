// A flow meter whose pulses are gone once they've been read.
budget 100
cost load 1, store 2, add 1, multiply 4, divide 12, compare 1, logic 1, branch 1
cost wake 10, save 3, restore 3, commit 5, gauge 2
sensor flow cost 20 unrepeatable
stored litres
while true {
  together {
    var pulses = read(flow)
    litres += pulses
  }
}
