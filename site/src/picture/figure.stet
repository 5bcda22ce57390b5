// A teacher, drawn with their feet at the origin. Their colors are in style.css.
import ../rules/cast { Who }
import ../rules/sizes { Stature }

pub table height(size: Stature) -> F64 {
  1    => 20.0
  2    => 31.0
  3    => 46.0
  4    => 64.0
  else => 86.0
}

pub type Pose = standing | walking | working | carrying | stuck

pub view Figure(who: Who, size: Stature, pose: Pose = :standing) {
  <g class="figure who-{who.name} {pose.name}" style.scale="{height(size) / height(5)}">
    <g class="bob">
      <path class="leg" d="M-5-24V-2h-4"/>
      <path class="leg other" d="M5-24V-2h4"/>
      <path class="arm" d="M-11-50l-6 20"/>
      <path class="arm other" d="M11-50l6 20"/>
      <Clothes who={who}/>
      <circle class="skin" cy="-68" r="13.5"/>
      <Hair who={who}/>
      <path class="eyes" d="M-5-68v1M5-68v1"/>
      <path class="line" d={if pose == :stuck { "M-4-59q4-4 8 0" } else { "M-4-61q4 3 8 0" }}/>
    </g>
  </g>
}

view Clothes(who: Who) {
  match who {
    :pomfret | :quill | :tuttle => <path class="coat" d="M-9-56h18l8 40h-34z"/>
    :lin => <path class="white" d="M-10-56h20l4 40h-28z"/>
    :okafor | :singh => <rect class="coat" x="-13" y="-56" width="26" height="35" rx="6"/>
  }
  match who {
    :pomfret => <path class="pearls" d="M-7-52q7 12 14 0"/>
    :okafor => <path class="white" d="M-13-40h26v5h-26z"/>
    :lin => <path class="coat" d="M-5-56h10v36H-5z"/>
    :quill => <path class="white" d="M-9-55h18v6H7v16H1v-16H-9z"/>
    :singh => <path class="white" d="M0-54l4 16-4 6-4-6z"/>
    :tuttle => <path class="eyes" d="M-3-28h1M-1-28v-12l5 3"/>
  }
}

view Hair(who: Who) {
  match who {
    :pomfret => {
      <circle class="hair" cy="-84" r="6"/>
      <path class="hair" d="M-14-67a14 14.5 0 1 1 28 0q-4-9-14-10-10 1-14 10z"/>
      <path class="line" d="M-9-70h8v6h-8zM1-70h8v6H1z"/>
    }
    :okafor => {
      <path class="hair" d="M-13-73a13.5 12 0 0 1 26 0z"/>
      <path class="white" d="M-13-77h26l1 5h-28z"/>
    }
    :lin => {
      <path class="hair" d="M-15-57v-12a15 15 0 0 1 30 0v12h-4v-16h-22v16z"/>
      <path class="goggles" d="M-10-82h9v6h-9zM1-82h9v6H1z"/>
    }
    :quill => <path
      class="hair"
      d="M-12-56q-10-3-6-11-4-8 4-12 2-9 14-7 12-2 14 7 8 4 4 12 4 8-6 11 2-16-6-20-8 4-16 2-4 6-2 18z"
    />
    :singh => {
      <path class="hair" d="M-13-66q5 5 13 2 8 3 13-2 0 16-13 16t-13-16z"/>
      <path class="skin" d="M-5-62h10q-5 7-10 0z"/>
      <path class="coat" d="M-14-69q-3-16 14-19 17 3 14 19L0-77z"/>
    }
    :tuttle => <path
      class="hair"
      d="M-13-70q-12 2-8 16 8-4 8-16a13.5 14 0 0 1 26 0q12 2 8 16-8-4-8-16-8-1-10-7-6 6-16 7z"
    />
  }
}
