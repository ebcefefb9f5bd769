// The animals and objects. Each one stands on the origin, and takes its outline from the stage.

pub view Piano() {
  <path fill="#5a2f2a" d="M-76-8V-132H76V-8z"/>
  <path
    fill="#7b4034"
    d="M-83-142H83V-130H-83zM-58-44H58V-18H-58zM-86-56h14V0h-14zM72-56h14V0H72z"
  />
  <path fill="#fffdf6" d="M-80-82H80L88-58H-88z"/>
  <path
    stroke-width="6"
    stroke-linecap="butt"
    d="M-68-82v14m12-14v14m22-14v14m12-14v14m12-14v14m22-14v14m12-14v14m22-14v14m12-14v14m12-14v14"
  />
  <path fill="#7b4034" d="M-89-58H89V-49H-89z"/>
  <path fill="#fff1d8" d="M-26-122L0-118L26-122V-90L0-87L-26-90z"/>
  <path stroke-width="1.5" d="M0-118v30M-20-112l14 2m-14 6l14 2m-14 6l14 2M6-110l14-2m-14 10l14-2"/>
  <path stroke="#f4c24f" stroke-width="5" d="M-54-116v18m-8 0h16M54-116v18m-8 0h16M-12-6h6m12 0h6"/>
}

pub view Goat() {
  <path stroke-width="10" d="M-28-34L-32-3M-16-34L-14-3M16-34L14-3M28-36L33-3"/>
  <path stroke="#fffaf0" stroke-width="5" d="M-28-34L-31-9M-16-34L-14-9M16-34L14-9M28-36L32-9"/>
  <path
    fill="#fffaf0"
    d="M-38-56l-12-18l20 10Q-6-70 18-66L28-92L50-82L40-46Q36-26 10-26H-18Q-44-28-38-56z"
  />
  <path fill="#c99a68" stroke="none" d="M-24-63q18-5 32-2q0 22-16 22t-16-20z"/>
  <path fill="#dcbb62" d="M34-102Q26-128 6-122Q22-118 26-98zM44-104Q42-132 22-132Q34-122 35-102z"/>
  <path class="chewing" fill="#e9dcc6" d="M52-78l4 22l10-22z"/>
  <path fill="#fffaf0" d="M26-98Q38-112 54-100L72-86Q74-74 60-75L38-78Q24-84 26-98z"/>
  <path fill="#f3b3a0" d="M30-96Q14-100 6-86Q22-82 30-96z"/>
  <circle cx="47" cy="-94" r="5.5" fill="#f4c24f" stroke-width="1.5"/>
  <path d="M45-94h4M68-85h0"/>
  <path stroke="#c8452f" stroke-width="6" d="M21-69L42-61"/>
  <circle cx="40" cy="-53" r="6" fill="#f4c24f" stroke-width="2"/>
}

pub view Tub() {
  <path fill="#aab7c0" d="M-60-54H60L48 2H-48z"/>
  <path stroke-width="2" d="M-57-44H57"/>
}

pub view Car() {
  <path fill="#cdeaf0" fill-opacity="0.8" d="M-50-72L-34-116L-24-114L-30-72z"/>
  <path fill="#6b4a2b" d="M76-72q0-22 20-20l22 6v18z"/>
  <path
    fill="#d6452f"
    d="M-128-24V-56Q-126-74-100-74H-30Q-20-62 0-62H50Q66-62 72-74H104Q130-70 132-24z"
  />
  <path fill="#a52f25" d="M-122-22a42 38 0 0 1 84 0zM40-22a42 38 0 0 1 84 0z"/>
  <path fill="#e9e4dc" d="M-140-30h22v10h-22zM120-30h22v10h-22z"/>
  for x in [-80, 82] {
    <circle cx={x} cy="-20" r="24" fill="#33263a"/>
    <circle cx={x} cy="-20" r="13" fill="#fff1d8"/>
    <circle cx={x} cy="-20" r="3"/>
  }
  <path fill="#ffe9a3" d="M-134-72a13 11 0 0 1 0 22z"/>
  <path fill="#f4c24f" d="M-104-74V-120l32 10l-32 12"/>
  <text class="sign gilt" x="1" y="-36">"MAYOR"</text>
}

pub view Mud() {
  <path
    fill="#8a6238"
    stroke="none"
    d="M-170 10q10-26 36-20q14-20 40-8q26-12 44 6q40-6 70 4q40-14 70-4q40-8 66 22q-160 16-326 0z"
  />
}

// The water that laps round anything afloat.
pub view Wake() {
  <path
    fill="#3d9fc0"
    stroke="none"
    d="M-150 0q30-4 50-26q20 16 50-2q20 18 50 0q20 18 50 0q20 18 50 2q20 22 50 26q-150 34-300 0z"
  />
  <path
    stroke="#e2f6f8"
    stroke-width="5"
    d="M-128-6q16-6 28-20q20 16 50-2q20 18 50 0q20 18 50 0q20 18 50 2q12 14 28 20"
  />
}

// What holds up something that's afloat high above the river.
pub view Wave() {
  <path
    fill="#3d9fc0"
    stroke="none"
    d="M150 0Q-10 10-20 170Q-20 400 160 520L-620 420Q-300 330-240 130Q-210 20-150 0z"
  />
  <path class="foam" d="M-130 40Q-190 110-210 220T-400 380M-50 40Q-120 140-110 260T-140 420"/>
}

// Each length of trunk carries the rest, so one small turn at every joint bends the whole tree.
pub view Palm(lengths: Int = 9) {
  <g class="joint">
    if lengths == 0 {
      <Crown/>
    } else {
      <path fill="#b07c48" d="M-12 6L-18-52H18L12 6z"/>
      <path stroke="#8a5a30" d="M-12-24H4"/>
      <g transform="translate(0 -52) scale(0.985)"><Palm lengths={lengths - 1}/></g>
    }
  </g>
}

view Crown() {
  for side in [-1, 1] {
    for angle in [-52, -20, 12, 44] {
      <g transform="scale({side} 1) rotate({angle})">
        <path
          fill={if angle == -20 or angle == 44 { "#3f8a55" } else { "#62a85a" }}
          d="M0 0Q100-76 214 20L172 4L168 22L136-4L126 18L98-8L84 14L60-6L44 10z"
        />
      </g>
    }
  }
  for x in [-18, 18, 0] {
    <circle cx={x} cy={26 - x.abs() / 2} r="14" fill="#c9772e"/>
  }
}

pub view Bell(is_ringing: Bool) {
  <g transform="translate(0 -76)">
    <g class.swinging={is_ringing}>
      <circle cy="66" r="8" fill="#8a5a30"/>
      <path fill="#f0b93c" d="M-32 62Q-20 50-20 28Q-20 6 0 6T20 28Q20 50 32 62zM0 6V-4"/>
    </g>
  </g>
  if is_ringing {
    <path
      class="pulsing"
      stroke="#ffe9a3"
      stroke-width="6"
      d="M-76-70q-16 28 0 56M-100-84q-24 42 0 84M76-70q16 28 0 56M100-84q24 42 0 84"
    />
  }
}

pub view Swarm() {
  for i, (x, y) in [(-46, -30), (-22, -68), (0, -18), (14, -48), (40, -78), (50, -28), (-56, -72)]
      key i {
    <g transform="translate({x} {y})" stroke-width="2">
      <g class="buzzing" style.animation-delay="{i * -130}ms">
        <path fill="#e2f6f8" d="M0-5q-14-14-3-14q4 0 3 14q2-16 9-12q4 4-9 12z"/>
        <ellipse rx="11" ry="7.5" fill="#ffd23c"/>
        <path stroke-width="3" d="M-4-6V6M2-6V6"/>
      </g>
    </g>
  }
}

pub view Crate() {
  <path fill="#d6452f" d="M-28-40V-66l8-14l8 14V-40zM12-40V-62l8-14l8 14V-40z"/>
  <path fill="#58aebf" d="M-8-40V-76l8-14l8 14V-40z"/>
  <path fill="#c99a68" d="M-40 0V-44H40V0zM-40-44L40 0M40-44L-40 0"/>
}

pub view Fireworks() {
  <Burst x={-86} y={-130} color="#ff8fa3"/>
  <Burst x={84} y={-96} color="#8fe6dc"/>
  <path stroke="#ffd978" stroke-width="5" stroke-dasharray="2 12" d="M0-30q-4 30-22 56"/>
  <path fill="#ffb03c" stroke="none" d="M-12-62L-14-34L-5-44L0-18L5-44L14-34L12-62z"/>
  <path fill="#d6452f" d="M-12-62V-112H12V-62z"/>
  <path fill="#fff1d8" d="M-18-112L0-140L18-112zM-12-92H12V-80H-12z"/>
}

view Burst(x: Int, y: Int, color: Literal) {
  <g transform="translate({x} {y})" stroke={color} stroke-linecap="butt">
    <g class="bursting" style.animation-delay="{x * 4 - 400}ms">
      <circle r="32" stroke-width="26" pathLength="120" stroke-dasharray="2 8"/>
      <circle r="56" stroke-width="6" pathLength="120" stroke-dasharray="2 8"/>
    </g>
  </g>
}

pub view Dough() {
  <g class="heaving">
    <path
      fill="#fbe7bd"
      d="M-104 0Q-132-6-112-34Q-118-84-70-92Q-54-140 0-128Q50-146 72-96Q120-88 110-36Q134-4 100 0z"
    />
    <path
      stroke="#d9b47a"
      stroke-width="5"
      d="M-44-98l18 20M-8-108l18 22M28-104l16 20M-78-40a7 7 0 1 1 1 0M66-44a9 9 0 1 1 1 0"
    />
    <path fill="#58aebf" d="M6-134q10-36 52-12q10 10 6 28z"/>
  </g>
}

pub view Sandwich() {
  <path fill="#e5b56e" d="M-40-8H40V2H-40z"/>
  <path fill="#d62f55" d="M-42-16H42V-8H20q-4 22-10 0H-42z"/>
  <path fill="#fbe7bd" d="M-40-16V-26L6-52L40-26V-16zM-40-26H40"/>
}

pub view Kite() {
  <path stroke="#fffdf6" d="M0 0q-30 20-14 44t-30 50"/>
  <path fill="#ffd23c" d="M0-100L34-62L0 0L-34-62zM-28 22l20 12v-14l-20 14z"/>
  <path fill="#d6452f" d="M0-100L34-62H-34L0 0zM-26 62l22 10v-14l-20 16z"/>
}

pub view Ball() {
  <circle cy="-26" r="26" fill="#fffdf6"/>
  <path
    fill="#d6452f"
    d="M0-37l11 8l-4 13H-7l-4-13zM0-37V-52M11-29l14-5M7-16l8 11M-7-16l-8 11M-11-29l-14-5"
  />
}

pub view Sneeze() {
  <path
    fill="#fffdf6"
    d="M-34-8a17 17 0 0 1-4-32a22 22 0 0 1 38-14a20 20 0 0 1 36 12a18 18 0 0 1-4 34z"
  />
  <text class="sign" y="-24">"choo!"</text>
}
