// The councilors' portraits. Each is drawn on the same head, whose center is at (46, 58).
import ../cast { Councilor, seated_at }
import ../rules/coalition { Seat }

pub view Portrait(seat: Seat, is_backing: Bool) {
  <svg class="portrait" class.backing={is_backing} viewBox="0 4 100 112" aria-hidden="true">
    <g class="paddle">
      <path d="M84 44v34" stroke="#b98a52" stroke-width="3"/>
      <circle cx="84" cy="36" r="14" fill="#f6ecd4" stroke="#2f8f63" stroke-width="2.5"/>
      <text x="84" y="39.5">"AYE"</text>
      <path d="M84 80q2 20-10 36" stroke={seated_at(seat).coat} stroke-width="12" fill="none"/>
      <circle cx="84" cy="75" r="6.5" fill={seated_at(seat).skin}/>
    </g>
    <g class="figure"><Figure who={seated_at(seat)} is_smiling={is_backing}/></g>
  </svg>
}

// A small, round close-up.
pub view Cameo(seat: Seat) {
  <svg class="portrait cameo" viewBox="8 20 76 76" role="img" aria-label={seated_at(seat).surname}>
    <Figure who={seated_at(seat)} is_smiling={true}/>
  </svg>
}

view Figure(who: Councilor, is_smiling: Bool) {
  <path d="M10 124q0-38 36-40q36 2 36 40z" fill={who.coat}/>
  <path d="M39 72h14v13l-7 7l-7-7z" fill={who.skin}/>
  <path d="M39 76h14v7q-7 3-14 0z" fill="#0002"/>
  <circle cx="26" cy="60" r="4" fill={who.skin}/>
  <circle cx="66" cy="60" r="4" fill={who.skin}/>
  <ellipse cx="46" cy="58" rx="20" ry="22" fill={who.skin}/>
  <path class="dots" d="M33 65h0M59 65h0" stroke="#e0504033" stroke-width="8"/>
  match who {
    :ashby => <Colonel/>
    :bloom => <Gardener/>
    :crumb => <Mayor/>
    :dunn => <Vicar/>
    :eze => <Lady/>
    :finch => <Captain/>
    :gupta => <Librarian/>
  }
  <path class="dots eyes" d="M38 57h0M54 57h0" style.animation-delay="{Int(who) * 2300 % 7000}ms"/>
  <path class="line" d="M46 58q4 6-1 7" opacity="0.35"/>
  <path class="line" d="M40 72q6 {if is_smiling { 6 } else { 0 }} 12 0"/>
}

view Colonel() {
  <path d="M27 44q-8 6-3 15l5-3zM65 44q8 6 3 15l-5-3z" fill="#eee"/>
  <path class="dots" d="M33 49l9 2M50 49l9-2" stroke="#fff" stroke-width="3"/>
  <path d="M46 65q-8-2-12 3q-5 1-8-3q1 12 20 5q19 7 20-5q-3 4-8 3q-4-5-12-3z" fill="#fff"/>
  <circle cx="54" cy="57" r="6" fill="#fff4" stroke="#b8862b" stroke-width="1.5"/>
  <path d="M60 58q8 18 0 36" fill="none" stroke="#e2b653" stroke-width="0.8"/>
  <path
    class="dots"
    d="M19 95l10-6M73 95l-10-6M46 99h0M46 108h0"
    stroke="#e2b653"
    stroke-width="5"
  />
  <path d="M56 101h6v6h-6z" fill="#2f5d94"/>
  <path d="M62 101h6v6h-6z" fill="#f6ecd4"/>
}

view Gardener() {
  <path class="dots" d="M26 48h0M23 55h0M66 48h0M69 55h0" stroke="#b5582f" stroke-width="12"/>
  <path d="M28 40q0-19 18-19t18 19z" fill="#e5c77f"/>
  <ellipse cx="46" cy="41" rx="27" ry="6" fill="#d4b064"/>
  <path class="dots" d="M31 33h0M52 33h0" stroke="#e8799a" stroke-width="11"/>
  <circle cx="41" cy="31" r="6" fill="#fff"/>
  <path class="dots" d="M31 33h0M41 31h0M52 33h0" stroke="#f2b632" stroke-width="4"/>
  <path d="M57 34q3-9 10-7q-1 8-10 7z" fill="#4f8a5b"/>
  <path d="M46 92l-8-9l-8 4q4 12 16 5q12 7 16-5l-8-4z" fill="#fff6e6"/>
}

view Mayor() {
  <path d="M26 42h6l-1 24q-7-6-5-24zM66 42h-6l1 24q7-6 5-24z" fill="#6b4a32"/>
  <path d="M28 11h36l-2 30H30z" fill="#4a4552"/>
  <path d="M29.5 32h33l-.5 7H30z" fill="#b23a34"/>
  <path class="dots" d="M21 40q25 5 50 0" stroke="#4a4552" stroke-width="5"/>
  <path d="M37 83l9 6l9-6l-9 20z" fill="#fff"/>
  <path
    class="dots"
    d="M26 90q20 26 40 0"
    stroke="#e2b653"
    stroke-width="5"
    stroke-dasharray="0 6"
  />
  <circle cx="46" cy="106" r="6" fill="#e2b653" stroke="#a87a20" stroke-width="1.5"/>
}

view Vicar() {
  <path d="M25 56q-4-24 21-24t21 24l-5-11q-16-7-32 0z" fill="#c9ccd2"/>
  <path class="dots" d="M34 51l7-2M51 49l7 2" stroke="#dfe1e5" stroke-width="2"/>
  <path d="M36 82q10 4 20 0v11H36z" fill="#24262d"/>
  <path d="M42 84h8v7h-8z" fill="#fff"/>
  <path d="M28 88l7-3l2 39h-9zM64 88l-7-3l-2 39h9z" fill="#3f9a94"/>
}

view Lady() {
  <path d="M25 54q-14-22 0-33q8-13 24-9q20-3 23 14q4 14-5 28q-4-12-21-12t-21 12z" fill="#e0784a"/>
  <path
    class="dots"
    d="M25 42q16-20 42-18M28 28q10-10 24-11M42 37q14-6 26 1"
    stroke="#f6c05c"
    stroke-width="2"
  />
  <path class="line" d="M34 51q4-3 8-1M50 50q4-2 8 1"/>
  <path class="dots" d="M25 68h0M67 68h0" stroke="#e2b653" stroke-width="7"/>
  <path
    class="dots"
    d="M35 86q11 16 23-1M31 88q15 26 31-1"
    stroke="#fff"
    stroke-width="3.5"
    stroke-dasharray="0 4.4"
  />
}

view Captain() {
  <path d="M26 56q-3 34 20 36q23-2 20-36q-3 12-10 11q-10-3-20 0q-7 1-10-11z" fill="#cf6f2e"/>
  <path d="M26 40q-12-16 20-17q32 1 20 17z" fill="#f4f1ea"/>
  <path d="M26 37h40v7q-20 11-40 0z" fill="#1d3557"/>
  <path d="M27 41h38" stroke="#e2b653" stroke-width="1.5"/>
  <path
    class="dots"
    d="M46 31h0M37 101h0M55 101h0M37 110h0M55 110h0"
    stroke="#e2b653"
    stroke-width="5"
  />
}

view Librarian() {
  <path class="dots" d="M31 30l30-9" stroke="#f2b632" stroke-width="2.5"/>
  <circle cx="46" cy="28" r="10" fill="#54433f"/>
  <path d="M25 59q-4-26 21-26t21 26q-5-13-21-17q-16 4-21 17z" fill="#433431"/>
  <g fill="#fff4" stroke="#8c2f2a" stroke-width="1.5">
    <circle cx="37.5" cy="57" r="6.5"/>
    <circle cx="54.5" cy="57" r="6.5"/>
    <path d="M44 56h4"/>
  </g>
  <path d="M56 84l11 5q-10 24-34 35H17q28-14 39-40z" fill="#2c7f86"/>
}

pub view ClerkPortrait() {
  <svg class="portrait" viewBox="6 24 80 80" aria-hidden="true">
    <path d="M10 124q0-38 36-40q36 2 36 40z" fill="#1b1b21"/>
    <path d="M42 80h8l4 20h-7l-1-9l-1 9h-7z" fill="#fff"/>
    <ellipse cx="46" cy="60" rx="18" ry="23" fill="#ecc9a8"/>
    <path d="M26 52q-2-21 20-21t20 21q-8-9-20-9t-20 9z" fill="#f1eee6"/>
    <path
      class="dots"
      d="M22 53h4M21 62h4M22 71h4M66 53h4M67 62h4M66 71h4"
      stroke="#e2ded2"
      stroke-width="8"
    />
    <path class="dots eyes" d="M39 57h0M53 57h0"/>
    <path class="line" d="M35 55h8M49 55h8M49 50q4-4 8-1M42 75h8"/>
    <path d="M33 62h26q-1 6-6 6t-5-6h-4q0 6-5 6t-6-6z" fill="#fff5" stroke="#8f6516"/>
  </svg>
}
