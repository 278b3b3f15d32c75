// Drawings of the goods. A case is 160 wide, and rises 30 from its base at y = 0.
import ./goods { Good, Packaging }

// A case is a row of like pieces. Each has a `body` in the good's color, and a paler `trim` over
// it.
data Piece { count: Int, body: Literal, trim: Literal }

table piece_of(packaging: Packaging) -> Piece {
  :tins    => Piece { count: 7, body: "M3-1v-27h17v27z", trim: "M2-24v-3q9.5-4 19 0v3q-9.5 3-19 0zM2-1v-4q9.5 3 19 0v4q-9.5 2-19 0zM7-15a4.5 4.5 0 1 0 0-.1z" }
  :bottles => Piece { count: 10, body: "M1 0v-17q0-5 4-8v-1h6v1q4 3 4 8v17z", trim: "M5-26v-4h6v4zM1-6v-8h14v8z" }
  :sack    => Piece { count: 1, body: "M2-30l11 3q67-7 134 0l11-3-4 8q6 7 0 14l4 8-11-2q-67 5-134 0l-11 2 4-8q-6-7 0-14z", trim: "M18-2v-25h5v25zM137-2v-25h5v25z" }
  :cartons => Piece { count: 4, body: "M1 0v-29h38v29z", trim: "M1-24v-5h38v5zM11-12a7 7 0 1 0 0-.1z" }
  :bags    => Piece { count: 5, body: "M3 0l1-5q-5-10 0-20l-1-5h26l-1 5q5 10 0 20l1 5z", trim: "M3-30h26l-1 4h-24zM9-14a7 5 0 1 0 0-.1z" }
  :tray    => Piece { count: 7, body: "M1-14q0-15 10.5-15t10.5 15q0 11-10.5 11t-10.5-11z", trim: "M0-9h23l-3 9h-17z" }
  :loaf    => Piece { count: 2, body: "M5 0q-4 0-4-10 0-19 39-19t39 19q0 10-4 10z", trim: "M14-14q0-7 8-10-1 7-8 10zM35-16q0-7 8-10-1 7-8 10zM56-13q0-7 8-10-1 7-8 10z" }
  :rolls   => Piece { count: 5, body: "M1-15a15 15 0 1 0 0-.1z", trim: "M11-15a5 5 0 1 0 0-.1z" }
}

const case_width = 160.0

pub view Case(good: Good) {
  live piece = piece_of(good.packaging)

  <g stroke="#22282e" stroke-width="0.9" stroke-linejoin="round">
    for i in 0..@piece.count {
      <g transform="translate({F64(i) * case_width / F64(@piece.count)})">
        <g class="piece">
          <path d={@piece.body} fill={good.color}/>
          <path d={@piece.trim} fill="#e9e7e0"/>
        </g>
      </g>
    }
  </g>
}

// What's scattered round a case that's been crushed.
pub view Crumbs(good: Good) {
  <path
    d="M-5-1l3-5 3 5zM-4-13l4-3 1 5zM4-21l5-1-2 5zM159-1l4-6 2 6zM160-12l4-4 1 5zM150-22l5 1-3 4z"
    fill={good.color}
    stroke="#22282e"
    stroke-width="0.7"
  />
}
