// The townspeople. Each one stands on the origin, and takes their outline from the stage.

pub type Mood = sulking | furious | smitten

// They stand back to back while they sulk, and face each other for anything stronger.
pub view Rivals(mood: Mood) {
  facing = if mood == :sulking { -1 } else { 1 }

  <g transform="translate(-44 0) scale({facing} 1)"><Ines mood={mood}/></g>
  <g transform="translate(46 0) scale({-facing} 1)"><Bruno mood={mood}/></g>
  if mood == :furious {
    <path
      class="pulsing"
      fill="#ffd23c"
      stroke-width="2"
      d="M4-196L-12-168H0L-6-144L14-176H2L12-196z"
    />
  }
  if mood == :smitten {
    <circle cy="-84" r="6" stroke="#f0a81c" stroke-width="4"/>
    <path fill="#e2f6f8" stroke-width="1.5" d="M0-90l-7-7l4-5h6l4 5z"/>
    <path class="pulsing" fill="#e8506a" d="M2-158C-34-182-14-208 2-190C18-208 38-182 2-158z"/>
  }
}

view Ines(mood: Mood) {
  <path stroke-width="6" d="M-9-24V-2h8M9-24V-2h9"/>
  <path fill="#f7c531" d="M-12-106H12L30-22H-30z"/>
  <path stroke-width="8" stroke-linecap="butt" d="M-22-58H22M-26-38H26"/>
  <Arms mood={mood} shoulder={12}/>
  <circle cx="-20" cy="-120" r="10" fill="#b9b2bd"/>
  <g transform="translate(0 -124)"><Face mood={mood} skin="#e0a37a"/></g>
  <path fill="#fff1d8" d="M-36-136Q0-148 36-142L18-148Q14-168-4-166T-20-144z"/>
}

view Bruno(mood: Mood) {
  <path stroke-width="8" d="M-12-20V-3h8M12-20V-3h9"/>
  <path fill="#5b8fc0" d="M-16-100H16Q44-70 32-18H-32Q-44-70-16-100z"/>
  <path fill="#fffdf6" d="M-10-84H20Q34-56 28-18H-18Q-22-56-10-84z"/>
  <Arms mood={mood} shoulder={24}/>
  <g transform="translate(0 -116)">
    <Face mood={mood} skin="#f3bf9b"/>
    <path fill="#33263a" stroke-width="1" d="M6 3q-10-3-17 5q10 3 17-2q7 5 17 1q-7-7-17-4z"/>
  </g>
  <path fill="#fffdf6" d="M-16-132V-146a12 12 0 0 1 2-23a15 14 0 0 1 28 0a12 12 0 0 1 2 23V-132z"/>
}

view Arms(mood: Mood, shoulder: Int) {
  <g stroke-width="6">
    <path d="M{-shoulder}-92q-26 16-8 30"/>
    match mood {
      :sulking => <path d="M{shoulder}-92q16 22-18 20"/>
      :furious => <path d="M{shoulder}-92q20-2 16-28a3 3 0 1 0-1 0"/>
      :smitten => <path d="M{shoulder}-92Q30-68 45-74"/>
    }
  </g>
}

view Face(mood: Mood, skin: Literal) {
  <circle r="20" fill={skin}/>
  <g stroke-width="2.5">
    match mood {
      :sulking => <path d="M-4-4h6M10-4h6M2 13q4-3 9 0"/>
      :furious => <path d="M-5-11l8 4M17-11l-7 4M0-3v1M12-3v1M2 14q4-8 9 0z"/>
      :smitten => {
        <circle cx="-8" cy="4" r="5" fill="#ee7f7f" stroke="none"/>
        <path d="M-4-4q3-5 6 0M9-4q3-5 6 0M0 10q6 7 12 0"/>
      }
    }
  </g>
}

// He wears his sash and his top hat even with a nightshirt.
pub view Mayor(is_asleep: Bool) {
  if is_asleep {
    <path stroke="#9a6b3f" stroke-width="9" d="M-76-76L50 0M-60 0L-20-40"/>
    <path
      class="pulsing"
      stroke="#fffdf6"
      stroke-width="5"
      d="M-40-150h16l-16 18h16M-10-186h24l-24 26h24"
    />
  }
  <g transform={if is_asleep { "translate(62 -16) rotate(-58)" }}>
    <path stroke="#c8452f" stroke-width="8" d="M-12-16V-3h10M12-16V-3h10"/>
    <path stroke-width="6" d="M-22-86q-26 0-24-26M22-86q26 0 24-26"/>
    <path fill="#e9eef7" d="M-14-98H14Q46-64 32-16H-32Q-46-64-14-98z"/>
    <path fill="#d6452f" d="M-22-90L-10-98L36-44L32-28z"/>
    <circle cx="24" cy="-46" r="7" fill="#f4c24f" stroke-width="2"/>
    <circle cy="-114" r="20" fill="#f0b294"/>
    <path fill="#fffdf6" stroke-width="2" d="M-10-101q14-20 28 0z"/>
    <path d={if is_asleep { "M-7-118h6M8-118h6" } else { "M-3-121v3M11-121v3" }}/>
    <path fill="#453a55" d="M-26-130H26M-15-130L-18-168H18L15-130z"/>
  </g>
}

pub view Pip() {
  <path stroke-width="6" d="M-8-26V-2h-6M8-26V-2h6M-14-62q-18-2-20-20M14-62q18-2 20-20"/>
  <path fill="#3f7f86" d="M-16-40H16V-22H-16z"/>
  <path fill="#fffdf6" d="M-12-70H12L17-38H-17z"/>
  <path stroke="#d6452f" stroke-width="4" d="M-10-60H10M-12-48H12"/>
  <path fill="#33263a" d="M-18-94a9 9 0 1 1 4-8M18-94a9 9 0 1 0-4-8"/>
  <circle cy="-87" r="19" fill="#c98a5e"/>
  <path fill="#33263a" d="M-18-92Q0-122 18-92Q0-102-18-92zM-7-88v1M7-88v1M0-79a2 3 0 1 0 1 0z"/>
}
