// The poster's border, its rules and pointing hands, and the years of weather.
import markup
import ./svg { Point, cream, five_pointed_star, gold, navy, red, short, teal }

pub const frame_width = 1200.0

// `glory` is the point that the sun's rays spread from, behind the headline.
pub fn blank(height: F64, glory: Point) -> Html {
  """
    <rect width="{frame_width}" height="{height}" fill="{cream}"/>
    <clipPath id="sky"><rect x="{-glory.x}" y="{-glory.y}" width="{frame_width}" height="{glory.y}"/></clipPath>
    <g transform="translate({glory.pair()})" clip-path="url(#sky)">{svg.sunburst(glory.x + glory.y, "#ecd195")}</g>
    <g fill="none">
    <rect x="23" y="23" width="{frame_width - 46.0}" height="{height - 46.0}" stroke="{red}" stroke-width="24"/>
    <rect x="23" y="23" width="{frame_width - 46.0}" height="{height - 46.0}" stroke="{cream}" stroke-width="7" stroke-linecap="round" stroke-dasharray="0 22"/>
    <rect x="41" y="41" width="{frame_width - 82.0}" height="{height - 82.0}" stroke="{navy}" stroke-width="2.5"/>
    </g>
    {corner(32.0, 32.0)}{corner(frame_width - 32.0, 32.0)}{corner(32.0, height - 32.0)}{corner(frame_width - 32.0, height - 32.0)}

    """
}

fn corner(x: F64, y: F64) -> Html {
  """
    <circle cx="{x}" cy="{y}" r="26" fill="{navy}" stroke="{gold}" stroke-width="3"/>{five_pointed_star(Point { x, y }, 18.0, gold)}
    """
}

// A double line across the page, with stars in the middle.
pub fn rule(y: F64) -> Html {
  svg.moved(Point { x: frame_width / 2.0, y }, """
    <path d="M-500-2H-56M56-2H500" stroke="{teal}" stroke-width="3"/>
    <path d="M-470 3H-56M56 3H470" stroke="{teal}"/>
    {five_pointed_star(Point { x: 0.0, y: 0.0 }, 13.0, red)}{five_pointed_star(Point { x: -30.0, y: 0.0 }, 8.0, gold)}{five_pointed_star(Point { x: 30.0, y: 0.0 }, 8.0, gold)}
    """)
}

// A line between two acts in a row.
pub fn divider(x: F64, top: F64, bottom: F64) -> Html {
  "<path d='M{short(x)} {short(top)}V{short(bottom)}' stroke='{teal}' stroke-dasharray='1 4'/>"
}

// A pointing hand, with its fingertip at `tip`. `direction` is 1 for right and -1 for left.
pub fn fist(tip: Point, direction: F64) -> Html {
  """
    <g transform="translate({tip.pair()}) scale({direction} 1)" fill="{cream}" stroke="{navy}" stroke-width="2.2" stroke-linejoin="round">
    <path d="M-66-4Q-56-12-44-8Q-38-5-34-5H-5a4.5 4.5 0 0 1 0 9H-28a4 4 0 0 1 0 8H-31a4 4 0 0 1 0 8H-35a3.5 3.5 0 0 1 0 7H-50Q-60 26-66 21ZM-28 4H-38M-31 12H-41M-35 20H-43M-52 0Q-44 9-36 4"/>
    <path d="M-75-8h9v33h-9Z"/><path d="M-92-10h17v37h-17Z" fill="{red}"/>
    </g>
    """
}

// Goes over everything else: a sun-bleached wash, worn ink, stains, folds and browned edges. The
// noise is a repeated tile, so that a long poster is no slower to show.
pub fn weather(height: F64) -> Html {
  folds =
    List.filled_by(3, fold => "M0 {short(height * F64(fold + 1) / 4.0)}H{frame_width}").join("")
  """
    <defs>
    <filter id="flecks" x="0" y="0" width="1" height="1" color-interpolation-filters="sRGB"><feTurbulence type="fractalNoise" baseFrequency=".42" numOctaves="3" seed="7" stitchTiles="stitch"/><feColorMatrix values="0 0 0 0 .94 0 0 0 0 .88 0 0 0 0 .73 1.5 0 0 0 -.86"/></filter>
    <filter id="stains" x="0" y="0" width="1" height="1" color-interpolation-filters="sRGB"><feTurbulence type="fractalNoise" baseFrequency=".005" numOctaves="5" seed="3" stitchTiles="stitch"/><feColorMatrix values="0 0 0 0 .62 0 0 0 0 .45 0 0 0 0 .22 .5 0 0 0 -.2"/></filter>
    <pattern id="wear" width="{frame_width}" height="{frame_width}" patternUnits="userSpaceOnUse"><rect width="{frame_width}" height="{frame_width}" fill="none" filter="url(#flecks)"/><rect width="{frame_width}" height="{frame_width}" fill="none" filter="url(#stains)"/></pattern>
    <radialGradient id="browning" r=".75"><stop offset=".55" stop-color="#7a5426" stop-opacity="0"/><stop offset="1" stop-color="#7a5426" stop-opacity=".3"/></radialGradient>
    </defs>
    <g pointer-events="none">
    <rect width="{frame_width}" height="{height}" fill="{cream}" opacity=".09"/>
    <rect width="{frame_width}" height="{height}" fill="url(#wear)"/>
    <rect width="{frame_width}" height="{height}" fill="url(#browning)"/>
    <path d="{folds}M{frame_width / 2.0} 0V{height}" stroke="#fff6dc" stroke-width="2" opacity=".25" stroke-dasharray="90 5 34 9 160 3"/>
    <path d="{folds}M{frame_width / 2.0} 0V{height}" transform="translate(2 2)" stroke="#5b3d1c" stroke-width="2" opacity=".07"/>
    </g>

    """
}
