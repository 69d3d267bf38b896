// A town's picture, which is the same on the map and through the window. It stands on the origin,
// and is about 30 units across.
import ./lore { Landmark, Look }

table walls(landmark: Landmark) -> Str {
  :tower    => "M-4 4V-14H4V4Z"
  :dome     => "M-7 4V-7H7V4Z"
  :windmill => "M-5.5 4L-3.5-10H3.5L5.5 4Z"
  :spire    => "M-4 4V-8H4V4Z"
  :gate     => "M-8.5 4V-11H-3V-7H3V-11H8.5V4Z"
}

table roof(landmark: Landmark) -> Str {
  :tower    => "M-6-13V-20H-3.5V-17.5H-1.2V-20H1.2V-17.5H3.5V-20H6V-13Z"
  :dome     => "M-7.5-7C-10-15-2-16 0-21C2-16 10-15 7.5-7Z"
  :windmill => "M0-12L-10-18-7-22ZM0-12L6-22 10-19ZM0-12L10-6 7-2ZM0-12L-6-2-10-5Z"
  :spire    => "M-5.5-8L0-26 5.5-8Z"
  :gate     => "M-10-11L-5.7-20-1.5-11ZM1.5-11L5.7-20 10-11Z"
}

pub view TownArt(look: Look) {
  <g class="town-art paint-{look.paint.name}">
    <path class="walls" d="M-14 4V-2H-5V4ZM5 4V-1H14V4Z"/>
    <path class="roof" d="M-15.5-2L-10-7.5-4-2ZM4-1L10-6 15.5-1Z"/>
    <path class="walls" d={walls(look.landmark)}/>
    <path class="roof" d={roof(look.landmark)}/>
    <path class="door" d="M-1.7 4V0A1.7 1.7 0 0 1 1.7 0V4Z"/>
  </g>
}
