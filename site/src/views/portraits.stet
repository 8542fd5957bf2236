// A face for each player. The seat's color shows behind it.
import ../rules/players { Player }
import ../rules/rounds { Seat }

pub table seat_color(seat: Seat) -> Literal {
  0    => "#ffd166"
  1    => "#ff9ec4"
  2    => "#6fdcd2"
  else => "#b7a8ff"
}

pub view Portrait(player: Player, seat: Seat) {
  <svg
    class="portrait"
    viewBox="0 0 100 100"
    aria-hidden="true"
    style.background-color={seat_color(seat)}
  >
    match player {
      :person(_) => <Person seat={seat}/>
      :rival(:tortoise) => <Tortoise/>
      :rival(:hare) => <Hare/>
      :rival(:fox) => <Fox/>
      :rival(:owl) => <Owl/>
    }
  </svg>
}

// People are drawn as playing cards, and told apart by their hats.
table hat(seat: Seat) -> Literal {
  0    => "M31 37 27 14l13 9 10-14 10 14 13-9-4 23Z"
  1    => "M22 39v-6h12V11h32v22h12v6Z"
  2    => "M28 39c0-28 44-28 44-6h14v6Z"
  else => "M32 37 50 5l18 32Z"
}

view Person(seat: Seat) {
  <rect x="26" y="35" width="48" height="70" rx="7" fill="white" stroke="#16222e" stroke-width="3"/>
  <path d="M50 76l6 8-6 8-6-8Z" fill="#b3263c"/>
  <path d={hat(seat)} fill="#b3263c"/>
  <path d="M41 50v2M59 50v2M42 62q8 7 16 0" class="stroke" stroke="#16222e"/>
}

view Tortoise() {
  <path d="M4 100C0 4 100 4 96 100Z" fill="#3c6b3f"/>
  <path d="M50 29v12M21 45l13 9M79 45l-13 9M8 76h18M92 76H74" class="stroke" stroke="#25492b"/>
  <path d="M37 100V84C16 74 24 42 50 42s34 32 13 42v16Z" fill="#a4d47c"/>
  <path d="M34 60h12a6 6 0 0 1-12 0M54 60h12a6 6 0 0 1-12 0" fill="#16222e"/>
  <path d="M43 75q7 4 14 0" class="stroke" stroke="#25492b"/>
}

view Hare() {
  <path d="M34 52C12 2 48-8 48 46h4C52-8 88 2 66 52c26 22 6 42-16 42S8 74 34 52Z" fill="#fbf5e6"/>
  <path d="M35 19l6 24M65 19l-6 24" class="stroke" stroke="#f08aa9"/>
  <circle cx="39" cy="64" r="5" fill="#16222e"/>
  <circle cx="61" cy="64" r="3.5" fill="#16222e"/>
  <path d="M44 71h12l-6 7Z" fill="#e0507a"/>
  <path
    d="M39 79q11 4 22 0M45 81v7h10v-7M50 78v10"
    fill="none"
    stroke="#16222e"
    stroke-width="1.8"
  />
}

view Fox() {
  <path d="M19 12 40 31h20l21-19 3 36 8 13-42 29L8 61l8-13Z" fill="#e8722c"/>
  <path d="M23 23l10 10-11 7ZM77 23 67 33l11 7Z" fill="#5b2a14"/>
  <path d="M8 61q32-6 42 20 10-26 42-20L50 90Z" fill="#fbf5e6"/>
  <path d="M30 50l11 5M70 50l-11 5" class="stroke" stroke="#16222e"/>
  <circle cx="50" cy="84" r="6" fill="#16222e"/>
}

view Owl() {
  <path d="M16 100V16l18 12q16-6 32 0l18-12v84Z" fill="#7a5238"/>
  <path d="M28 100c0-30 44-30 44 0Z" fill="#c99f73"/>
  for x in [35, 65] {
    <circle cx={x} cy="50" r="15.5" fill="#fbf5e6"/>
    <circle cx={x} cy="50" r="7" fill="#16222e"/>
  }
  <path d="M50 56l7 7-7 12-7-12Z" fill="#f6b230"/>
}
