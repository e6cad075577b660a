// The sizes of paper. The poster's frame is scaled to fit inside each one's margin.
import markup
import ./medium { Medium }
import ./ornament
import ./svg

// `tightest` is the least scale that its poster's type is set at.
pub table Paper | title: Str | width: F64 | height: F64 | unit: Unit | tightest: F64 {
  a4            | "A4"       | 210.0      | 297.0       | :mm        | 0.6
  a3            | "A3"       | 297.0      | 420.0       | :mm        | 0.55
  a2            | "A2"       | 420.0      | 594.0       | :mm        | 0.45
  a1            | "A1"       | 594.0      | 841.0       | :mm        | 0.35
  letter        | "letter"   | 8.5        | 11.0        | :inch      | 0.55
  tabloid       | "tabloid"  | 11.0       | 17.0        | :inch      | 0.55
  inches_18x24  | "18x24"    | 18.0       | 24.0        | :inch      | 0.45
  inches_24x36  | "24x36"    | 24.0       | 36.0        | :inch      | 0.35
}

pub table Unit | suffix: Str | millimetres: F64 {
  mm           | "mm"        | 1.0
  inch         | "in"        | 25.4
}

pub fn named(name: Str) -> Paper? {
  Paper.all.first_where(paper => paper.title.equals_no_case_ascii(name))
}

// Printers clip 6 mm, and the shadow of a fold reaches a little beyond the frame.
const margin_mm = 7.0

// This is 6 points, and a little more to allow for rounding.
const least_type_mm = 6.02 * 25.4 / 72.0

fn Paper.width_mm(self) -> F64 { (@width * @unit.millimetres).round_to(1) }

fn Paper.height_mm(self) -> F64 { (@height * @unit.millimetres).round_to(1) }

fn Paper.mm_per_unit(self) -> F64 {
  ((@width_mm() - 2.0 * margin_mm) / ornament.frame_width).round_to(6)
}

// The width of the whole sheet, in the frame's units.
pub fn Paper.full_width(self) -> F64 { @width_mm() / @mm_per_unit() }

pub fn Paper.frame_height(self) -> F64 {
  svg.short((@height_mm() - 2.0 * margin_mm) / @mm_per_unit() - 0.05)
}

// The medium of a drawing that's put in the frame at `scale`. Its least size is rounded up to a
// tenth, as sizes are written in tenths.
pub fn Paper.medium(self, scale: F64) -> Medium {
  :paper((least_type_mm / @mm_per_unit() / scale * 10.0).ceil() / 10.0)
}

// Without this, a browser would print on its usual paper, with a margin of its own. A style can't
// have data put in it, so each is written out.
table page_rule(paper: Paper) -> Html {
  :a4           => "<style>@page \{ size: 210mm 297mm; margin: 0 }</style>"
  :a3           => "<style>@page \{ size: 297mm 420mm; margin: 0 }</style>"
  :a2           => "<style>@page \{ size: 420mm 594mm; margin: 0 }</style>"
  :a1           => "<style>@page \{ size: 594mm 841mm; margin: 0 }</style>"
  :letter       => "<style>@page \{ size: 8.5in 11in; margin: 0 }</style>"
  :tabloid      => "<style>@page \{ size: 11in 17in; margin: 0 }</style>"
  :inches_18x24 => "<style>@page \{ size: 18in 24in; margin: 0 }</style>"
  :inches_24x36 => "<style>@page \{ size: 24in 36in; margin: 0 }</style>"
}

pub fn Paper.document(self, description: Str, frame: Html) -> Text {
  document: Html = """
    <svg xmlns="http://www.w3.org/2000/svg" width="{@width}{@unit.suffix}" height="{@height}{@unit.suffix}" viewBox="0 0 {@width_mm()} {@height_mm()}" role="img">
    <title>Your Audience Was Waking</title>
    <desc>{description}.</desc>
    {page_rule(self)}
    <rect width="{@width_mm()}" height="{@height_mm()}" fill="{svg.cream}"/>
    <g transform="translate({margin_mm} {margin_mm}) scale({@mm_per_unit()})">
    {frame}</g></svg>

    """
  document.xml()
}
