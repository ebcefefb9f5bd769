// The scenery, on a stage that's 1600 wide and 900 high.

// Draw this once. Every picture on the page then reuses the town, the sky's colors and the lamps.
pub view SharedScenery() {
  <svg class="shared-scenery" aria-hidden="true">
    <defs>
      <linearGradient id="morning-sky" x2="0" y2="1">
        <stop stop-color="#7cc4d6"/>
        <stop offset="0.85" stop-color="#fdeec6"/>
      </linearGradient>
      <linearGradient id="dusk-sky" x2="0" y2="1">
        <stop stop-color="#8a6bb0"/>
        <stop offset="0.8" stop-color="#ffb774"/>
      </linearGradient>
      <linearGradient id="night-sky" x2="0" y2="1">
        <stop stop-color="#151c4a"/>
        <stop offset="0.9" stop-color="#6a6cb4"/>
      </linearGradient>
      <g id="town" stroke-linecap="round" stroke-linejoin="round">
        <Mountains/>
        <Ground/>
        <Villa/>
        <Shop x={310} wall="#f4c24f" awning="#6b4a2b" name="HONEY"/>
        <Shop x={432} wall="#f3b3a0" awning="#c8452f" name="BREAD"/>
        <DanceHall/>
        <BellTower/>
        <Farmyard/>
      </g>
      <path
        id="lamps"
        fill="#ffd978"
        d="M328 432h24v30h-24zM384 432h24v30h-24zM450 432h24v30h-24zM506 432h24v30h-24zM728 490h26v48h-26zM872 490h26v48h-26zM1466 290h22v34h-22zM1542 290h22v34h-22zM1010 500h18v24h-18z"
      />
    </defs>
  </svg>
}

pub view Sky() {
  <rect width="1600" height="600" fill="url(#morning-sky)"/>
  <g class="at-morning" fill="#fff6cf">
    <circle cx="1210" cy="300" r="120" opacity="0.35"/>
    <circle cx="1210" cy="300" r="70"/>
  </g>
  <rect class="at-dusk" width="1600" height="600" fill="url(#dusk-sky)"/>
  <rect class="at-night" width="1600" height="600" fill="url(#night-sky)"/>
  <path
    fill="#fffaf0"
    d="M130 170a34 34 0 0 1 8-67a52 52 0 0 1 96-22a42 42 0 0 1 66 28a31 31 0 0 1 0 61z"
  />
}

// This goes over the town and under the cast, who stay brightly lit, as they would in a theater.
pub view Nightfall() {
  <rect class="at-dusk" width="1600" height="900" fill="#b2452f" fill-opacity="0.16"/>
  <g class="at-night">
    <rect width="1600" height="900" fill="#2a22a0" fill-opacity="0.42"/>
    <use href="#lamps"/>
    <path fill="#fff3c4" d="M1190 60a52 52 0 1 0 48 78a44 44 0 0 1-48-78z"/>
    <path
      stroke="#fff3c4"
      stroke-width="5"
      stroke-linecap="round"
      d="M50 60h0M390 50h0M460 190h0M520 90h0M740 60h0M790 170h0M930 50h0M1060 110h0M1130 250h0M1300 210h0M1350 70h0M1470 140h0M1550 50h0"
    />
  </g>
}

view Mountains() {
  <path
    fill="#c3aebe"
    d="M0 250L110 205L230 262L370 215L560 350L760 320L980 420L1180 370L1600 440V600H0z"
  />
  <path fill="#58aebf" d="M60 296H340V330H60z"/>
  <path fill="#e5d9c5" d="M70 318Q200 332 330 318L290 440H110z"/>
  <path
    fill="none"
    stroke="#c4b49c"
    stroke-width="4"
    d="M90 352Q200 366 310 352M100 388Q200 400 300 388"
  />
  <path fill="#6b4a2b" d="M176 440V388a24 24 0 0 1 48 0V440z"/>
  <path
    fill="none"
    stroke="#c8452f"
    stroke-width="4"
    d="M186 308a14 14 0 1 0 28 0a14 14 0 1 0-28 0h28M200 294v32"
  />
  <path
    fill="#cd9572"
    d="M0 270L84 290L128 436H272L316 296L390 284L520 400L800 430L1100 470L1200 600H0z"
  />
  <path fill="#b97f60" d="M84 290L128 436L60 520L0 470L50 390zM316 296L272 436L310 480L344 380z"/>
}

view Ground() {
  <path fill="#a9ad68" d="M1020 570Q1180 500 1290 420Q1350 378 1440 376H1600V600z"/>
  <path fill="#efd29b" d="M0 548Q500 530 1060 556Q1350 590 1600 560V900H0z"/>
  <path fill="none" stroke="#efd29b" stroke-width="34" d="M1470 392Q1360 400 1290 452T1080 590"/>
  <ellipse cx="690" cy="648" rx="330" ry="66" fill="#f8e6bd"/>
  <path
    fill="none"
    stroke="#e2c48c"
    stroke-width="5"
    d="M440 640h26M520 676h30M560 612h24M660 694h32M690 630h26M790 680h28M820 612h24M900 650h30M1180 690h30M1420 650h26M1500 700h32"
  />
  <path
    fill="#c99a68"
    d="M172 438Q150 500 80 570Q10 650 0 720V900H1600V790Q1250 812 900 796Q500 812 280 786Q120 760 130 680Q140 610 190 550Q230 500 228 438z"
  />
  <path
    fill="none"
    stroke="#ab7b4f"
    stroke-width="3"
    d="M60 800l50 18l20 36m-20-36l44-10M380 850l52 8l26 28m-26-28l30-24M800 836l40 22l56-4m-56 4l-12 30M1420 846l48 14l40-18m-40 18l6 28M70 660l22 22l-14 36"
  />
  <path
    fill="#e3c9a4"
    d="M220 868a26 18 0 0 1 52 0zM268 872a14 10 0 0 1 28 0zM1040 880a30 20 0 0 1 60 0zM1530 830a18 12 0 0 1 36 0zM120 580a14 10 0 0 1 28 0z"
  />
  <path
    fill="none"
    stroke="#6f9459"
    stroke-width="17"
    d="M1540 690V596M1540 660q-30 0-30-36M1540 644q28 0 28-30"
  />
}

view Villa() {
  <path fill="#587a4e" d="M1592 380q-24-70 0-150q24 80 0 150zM1190 502q-22-50 0-120q22 70 0 120z"/>
  <path fill="#fff6e4" d="M1448 268H1582V380H1448z"/>
  <path fill="#c8603f" d="M1434 272L1515 218L1596 272z"/>
  <path
    fill="#3f7f86"
    d="M1466 290h22v34h-22zM1542 290h22v34h-22zM1501 380v-44a14 14 0 0 1 28 0v44z"
  />
  <path fill="#c8452f" stroke="#6b4a2b" stroke-width="3" d="M1515 218V168l38 12l-38 12"/>
  <path
    fill="none"
    stroke="#fff6e4"
    stroke-width="6"
    d="M1350 352h98M1346 382h102M1354 352v30M1378 352v30M1402 352v30M1426 352v30"
  />
}

view Shop(x: Int, wall: Literal, awning: Literal, name: Str) {
  <g transform="translate({x} 570)">
    <path fill={wall} d="M0 0V-156H116V0z"/>
    <path fill="#b9583a" d="M-5-154L14-188H102L121-154z"/>
    <path fill="#4c4660" d="M18-138h24v30h-24zM74-138h24v30h-24zM14-56h46v36h-46zM74-56h28V0h-28z"/>
    <path fill="#fff6e4" d="M4-76H112V-54H4z"/>
    <path
      stroke={awning}
      stroke-width="22"
      stroke-dasharray="12"
      stroke-linecap="butt"
      d="M4-65H112"
    />
    <text class="sign" x="58" y="-84">{name}</text>
  </g>
}

view DanceHall() {
  <path fill="#f6e3c3" d="M950 478H1050V562H950z"/>
  <path fill="#c8603f" d="M940 482L960 452H1040L1060 482z"/>
  <path fill="#7db8ae" d="M708 570V440H750Q813 372 876 440H918V570z"/>
  <path fill="none" stroke="#fff6e4" stroke-width="8" d="M706 440H750Q813 372 876 440H920"/>
  <path
    fill="#4c4660"
    d="M775 570V518a38 38 0 0 1 76 0V570zM728 490h26v48h-26zM872 490h26v48h-26zM1010 500h18v24h-18z"
  />
  <text class="sign" x="813" y="464">"DANCING"</text>
}

view BellTower() {
  <path fill="#fff1d8" d="M566 574V206H690V574z"/>
  <path fill="#ecd6b4" d="M670 574V206H690V574z"/>
  <path fill="#c8603f" d="M552 210L628 118L704 210z"/>
  <path fill="#4c4660" d="M588 340V266a40 40 0 0 1 80 0V340zM604 574V522a24 24 0 0 1 48 0V574z"/>
  <path fill="#d9b98c" d="M520 340H736V352L690 372H566L520 352z"/>
  <circle cx="628" cy="424" r="27" fill="#fffdf6" stroke="#b9583a" stroke-width="5"/>
  <path fill="none" stroke="#4c4660" stroke-width="4" d="M628 406v18l12 8M628 118V92"/>
  <path fill="none" stroke="#d9b98c" stroke-width="4" d="M628 500v52"/>
}

// The hive and the goat's pen.
view Farmyard() {
  <path fill="none" stroke="#6b4a2b" stroke-width="6" d="M240 574h56M250 574v16M286 574v16"/>
  <path fill="#e5a832" d="M242 572q-2-56 26-56t26 56z"/>
  <path fill="none" stroke="#a8701c" stroke-width="3" d="M252 530h32M246 544h44M244 558h48"/>
  <path fill="#4c4660" d="M261 572a7 9 0 0 1 14 0z"/>
  <ellipse cx="262" cy="690" rx="88" ry="20" fill="#dcbb62"/>
  <path
    fill="none"
    stroke="#9a6b3f"
    stroke-width="7"
    d="M180 642H344M180 664H344M186 630v52M224 626v50M262 624v50M300 626v50M338 630v52"
  />
}

pub view Flood(is_up: Bool) {
  <g class="flood" class.up={is_up} fill="#3d9fc0">
    <g class="torrent">
      <path d="M178 384Q160 490 70 566Q0 630 0 690V820H290Q130 770 142 684Q152 616 200 556Q246 496 222 384z"/>
      <path class="foam" d="M192 396Q186 500 110 576T50 790M210 410Q214 500 150 574T140 780"/>
    </g>
    <g class="water">
      <path d="M-200 776{"q25 20 100 0".repeat(20)}V920H-200z"/>
      <path fill="#2f86ad" d="M-240 840{"q25 20 100 0".repeat(21)}V920H-240z"/>
      <path class="foam" d="M0 816H1600M-50 878H1600"/>
    </g>
  </g>
}

// What the water leaves behind.
pub view Puddles() {
  <g class="at-morning">
    <path
      fill="#8a6238"
      opacity="0.28"
      d="M310 548q60-10 120 0t118 0v22H310zM566 550q60-10 124 0v24H566zM708 548q50-10 104 0t106 0v22H708z"
    />
    <g fill="#8fcfdc">
      <path d="M196 440Q190 510 120 580Q50 670 80 760Q130 840 420 846T980 838T1600 850V878Q1300 858 980 872T400 876Q80 866 44 770Q24 670 108 574Q180 504 196 440z"/>
      <ellipse cx="720" cy="664" rx="84" ry="13"/>
      <ellipse cx="780" cy="680" rx="50" ry="9"/>
      <ellipse cx="1090" cy="630" rx="56" ry="9"/>
      <ellipse cx="270" cy="738" rx="52" ry="10"/>
    </g>
    <path
      fill="none"
      stroke="#7a5533"
      stroke-width="9"
      stroke-linecap="round"
      d="M150 822l110-16m-44 6l26-26M1010 722l60 10"
    />
    <path fill="#ee8a3c" d="M700 846q26-34 58-8l20-12l-4 30l-16-10q-30 24-58 0z"/>
    <circle cx="716" cy="841" r="3" fill="#33263a"/>
  </g>
}
