// What's in each room. A room's origin is the left end of its floor, so up is negative.
import ../rules/school { Place }
import ./layout

pub view Furniture(place: Place) {
  live room = layout.room(place)

  <g class="furniture" transform="translate({@room.left} {@room.floor})">
    match place {
      :kitchen => <Kitchen/>
      :staff_room => <StaffRoom/>
      :hall => <Hall/>
      :office => <Office/>
      :gym => <Gym/>
      :library => <Library/>
      :classroom => <Classroom/>
      :landing => <Landing/>
      :lab => <Lab/>
      :music_room => <MusicRoom/>
      :boiler_room => <BoilerRoom/>
      :loft => <Loft/>
      :belfry => <Belfry/>
      :tank_room => <TankRoom/>
      :drain => <Drain/>
      :burrow => <Burrow/>
    }
  </g>
}

view Desk(x: Int, width: Int) {
  <path class="wood" d="M{x} -38h{width}v6h-5v32h-5v-32H{x + 10}v32h-5v-32h-5z"/>
}

view Pane(x: Int) {
  <path class="glass" d="M{x} -122h40v48h-40zm20 0v48m-20-24h40"/>
}

view Kitchen() {
  <rect class="white" x="44" y="-92" width="40" height="88" rx="4"/>
  <path class="line" d="M44-62h40M51-82v12M51-54v18M49-4v4M79-4v4"/>
  <path class="steel" d="M92-42h96V0H92z"/>
  <path class="dark" d="M99-32h36v24H99z"/>
  <path class="red" d="M102-58h28v16h-28z"/>
  <path
    class="line"
    d="M130-54h10M170-42v-14q0-8-10-6v5M100-104h70M112-104v12M135-104v14M158-104v10"
  />
  <circle class="steel" cx="112" cy="-85" r="7"/>
  <circle class="yellow" cx="135" cy="-81" r="9"/>
  <circle class="steel" cx="158" cy="-88" r="6"/>
}

view StaffRoom() {
  <path class="green" d="M38-46q0-8 8-8h30q8 0 8 8v20h5V0H33v-26h5z"/>
  <path class="line" d="M38-26v12h46v-12"/>
  <path class="wood" d="M40-122h48v36H40z"/>
  <path class="white" d="M46-116h15v20H46zM66-113h16v14H66z"/>
  <Desk x={92} width={64}/>
  <path class="white" d="M168-46h42V0h-42zM165-54h48v8h-48zM175-32h28M175-18h28"/>
  <Pane x={104}/>
}

view Hall() {
  <path class="wood" d="M86 0v-58a20 20 0 0 1 40 0V0zM106-78V0"/>
  <circle class="white" cx="36" cy="-104" r="14"/>
  <path class="line" d="M36-113v9l7 4"/>
}

view Office() {
  <Pane x={46}/>
  <Desk x={44} width={80}/>
  <path class="red" d="M54-38l4-12h16l4 12zM53-50q13-11 26 0z"/>
  <path class="white" d="M94-52h22v14H94zM94-47h22M94-43h22"/>
  <rect class="steel" x="138" y="-58" width="46" height="58" rx="3"/>
  <circle class="white" cx="161" cy="-36" r="8"/>
  <path class="yellow" d="M150-82h22q0 14-8 16v4h5v4h-16v-4h5v-4q-8-2-8-16z"/>
}

view Gym() {
  <path
    class="bars"
    d="M18 0v-120M56 0v-120M18-110h38M18-92h38M18-74h38M18-56h38M18-38h38M18-20h38"
  />
  <path class="wood" d="M72 0l7-36h40l7 36zM76-24h46M74-12h50"/>
  <rect class="red" x="74" y="-45" width="50" height="10" rx="5"/>
  <path class="white" d="M116-126h40v28h-40zM126-102l4 18h12l4-18z"/>
  <circle class="yellow" cx="104" cy="-53" r="8"/>
}

view Library() {
  for left in [46, 108] {
    <path class="wood" d="M{left} -104h56V0h-56z"/>
    for shelf in [-74, -42, -10] {
      <g transform="translate({left + 4} {shelf})">
        <path class="red" d="M0 0v-22h7V0zM26 0v-19h6V0z"/>
        <path class="blue" d="M7 0v-18h9V0zM41 0l-6-21 6-2 7 23z"/>
        <path class="yellow" d="M16 0v-24h10V0z"/>
      </g>
    }
  }
}

view Classroom() {
  <rect class="board" x="46" y="-120" width="132" height="56" rx="2"/>
  <text class="chalk" x="112" y="-74">"5 − soup = 4"</text>
  for left in [42, 94, 146] {
    <circle class="skin" cx={left + 22} cy="-48" r="9"/>
    <path class="dark" d="M{left + 13} -49a9 9 0 0 1 18 0z"/>
    <Desk x={left} width={44}/>
  }
}

view Landing() {
  for left in [46, 68, 90] {
    <path class="blue" d="M{left} -78h22V0h-22zm6 10h10m-10 5h10m0 20v7"/>
  }
}

view Lab() {
  <path class="white" d="M42-124h60v38H42z"/>
  <path class="blue" d="M47-119h7v28h-7zM54-112h36v21H54zM90-119h7v28h-7z"/>
  <Desk x={38} width={126}/>
  <path class="green" d="M56-62h8v9l9 15H47l9-15z"/>
  <path class="red" d="M82-60h7v22h-7z"/>
  <path class="wood" d="M104-38l17-30h12l17 30z"/>
  <path class="red" d="M121-68h12l5 10-7-3-4 6-4-6-7 3z"/>
}

view MusicRoom() {
  <Pane x={112}/>
  <path class="dark" d="M18-68h76v30h5v8h-5V0h-7v-12H25V0h-7v-30h-5v-8h5z"/>
  <path class="white" d="M16-39h80v7H16zM44-62h24v17H44z"/>
  <path
    class="yellow"
    d="M114-62h40q-13 10-12 44 0 18-16 18t-15-22h9q0 13 6 13 7-2 4-27-2-18-16-26z"
  />
  <text class="notes" x="30" y="-84">"♪ ♫ ♪"</text>
}

view BoilerRoom() {
  <path class="steel" d="M168-84v-38h14v38z"/>
  <path class="red" d="M142 0v-68q0-20 32-20t32 20V0z"/>
  <path class="yellow" d="M160-34h28v20h-28zM169-34v20M179-34v20"/>
  <circle class="white" cx="174" cy="-60" r="9"/>
  <path class="line" d="M174-60l5-5"/>
  <path class="steel" d="M16-92h28v32H16zM32-86l-7 11h9l-6 10"/>
}

view Loft() {
  <path class="bars" d="M4-36l36-34M256-36l-36-34"/>
  <path class="wood" d="M76-26h40V0H76zM84-44h26v18H84z"/>
  <path class="red" d="M150 0v-20q0-10 25-10t25 10V0zM150-18h50"/>
  <path class="steel" d="M164-38q4-8 12-4l6-8 6 3-4 3q2 14-12 14z"/>
}

view Belfry() {
  <path class="bars" d="M4-98h142"/>
  <path class="line" d="M110-96V-8"/>
  <circle class="dark" cx="78" cy="-42" r="5"/>
  <path class="yellow" d="M52-44q10-8 10-30 0-20 16-20t16 20q0 22 10 30z"/>
}

view TankRoom() {
  <path class="steel" d="M60-52h100V0H60z"/>
  <path class="glass" d="M66-42q11-6 22 0t22 0 22 0 22 0v36H66z"/>
  <path class="yellow" d="M96-24q10-10 20 0l8-6v12l-8-6q-10 10-20 0z"/>
}

view Drain() {
  <path class="green" d="M8-9q18-7 36 0t36 0 36 0 36 0 36 0 34 0q-4 9-14 9H20Q10 0 8-9z"/>
  <path class="line" d="M60-66v8m0 7v5M150-68v7m0 8v4"/>
  <path class="red" d="M96-34h12v16l14 4v6H96z"/>
}

view Burrow() {
  <path class="red" d="M66-22h28v4h-4v14h4v4H66v-4h4v-14h-4z"/>
  <path class="yellow" d="M68-22v-9l24-7v16z"/>
  for left in [124, 166] {
    <path class="steel" d="M{left} 0q0-22 18-18 12 2 12 18z"/>
    <circle class="pink" cx={left + 9} cy="-19" r="5"/>
    <path class="line" d="M{left + 5} -8v1m25 4q12-2 8-14"/>
  }
}
