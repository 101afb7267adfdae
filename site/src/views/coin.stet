// A number, struck as a coin.
import ../number { Number }
import ../rosette { Petal }

// Up to this many digits are written round the rim, which is as many as fit on one ring.
const longest_legend = 26

// A palindrome is gold. Any other number is silver, with copper where `carries` has a carry.
pub view Coin(number: Number, carries: [Bool] = [], has_legend: Bool = true) {
  live petals = rosette.petals(number)
  live carrying = @petals.filter(petal => carries.get(petal.place) == true)
  live others = @petals.filter(petal => carries.get(petal.place) != true)

  <svg
    class="coin"
    class.gold={number.is_palindrome()}
    viewBox="-112 -112 224 224"
    aria-hidden="true"
  >
    <circle class="edge" r="109"/>
    <circle class="face" r="106"/>
    <path class="sheen" d="M -106 0 A 106 106 0 0 1 106 0 A 160 160 0 0 0 -106 0"/>
    <circle class="beads" r="88" pathLength="240"/>
    for turn in 0..12 {
      <ellipse class="lathe" rx="85" ry="34" transform="rotate({turn * 15})"/>
    }
    <path class="axis" d="M 0 -88 V 88"/>
    <path class="petals" d={rosette.path(@others)}/>
    <path class="petals carrying" d={rosette.path(@carrying)}/>
    <circle class="hub" r="6"/>
    if has_legend and number.length() <= longest_legend {
      for petal in @petals key petal.place {
        <Legend petal={petal} digit={number.digits[petal.place]}/>
      }
    } else {
      <circle class="milling" r="98" pathLength="240"/>
    }
  </svg>
}

view Legend(petal: Petal, digit: Int) {
  <text x={97.0 * petal.angle.sin()} y={-97.0 * petal.angle.cos()}>"{digit}"</text>
}
