<style>
@page { size: A4; margin: 12mm; }
* { print-color-adjust: exact; -webkit-print-color-adjust: exact; }
body {
  font: 11pt/1.35 "Noto Sans", "Noto Sans Bengali", "Nirmala UI", sans-serif;
  color: #111; max-width: 186mm; margin: 0 auto; padding: 0 3mm;
}
h1 { font-size: 26pt; margin: 3mm 0 0; }
h2 { font-size: 13pt; margin: 5mm 0 1mm; border-bottom: 2px solid #111; break-after: avoid; }
p { margin: 1.5mm 0; }
table { width: 100%; border-collapse: collapse; }
tr { break-inside: avoid; }
th, td { text-align: left; vertical-align: baseline; padding: 1mm 2mm; border-bottom: 1px solid #bbb; }
th { font-size: 9pt; }
.label { width: 7mm; }
.name { width: 34%; }
.reading { width: 38mm; font-weight: bold; }
.note, footer { font-size: 9pt; }
tr.unknown { background: #fde9b8; }
footer { margin: 4mm 0; }

/* Each state differs in darkness or pattern too, so that a map survives a photocopier. */
.maps { break-inside: avoid; }
.figures { display: grid; grid-template-columns: repeat(auto-fit, minmax(80mm, 1fr)); gap: 3mm; }
figure { margin: 0; max-width: 120mm; break-inside: avoid; }
.map { display: block; width: 100%; background: #fbf8ef; border: 1px solid #111; box-sizing: border-box; }
.legend { font-size: 9pt; }
.legend span { display: inline-block; margin: 0 3mm 1mm 0; }
.legend svg { width: 6mm; height: 4mm; vertical-align: middle; }
.land.river { fill: #2b6cb0; }
.land.wet { fill: #8cc4ec; }
.land.maybe_wet { fill: url(#stripes); }
.land.unknown { fill: url(#checks); }
.bank, .way, .leader, .scale path { fill: none; stroke-linejoin: round; }
.bank { stroke: #b08d57; stroke-width: 5; }
.way { stroke: #111; stroke-width: 1.8; }
.way.wet, .way.maybe_wet { stroke: #b3121b; stroke-dasharray: 5 3; }
.way.unknown { stroke: #7a4b00; stroke-width: 2.4; stroke-dasharray: 0.1 4; stroke-linecap: round; }
.leader, .scale path { stroke: #111; stroke-width: 1; }
.map text { font-size: 9px; font-weight: bold; text-anchor: middle; fill: #111; stroke: none; }
.start { fill: #111; stroke: #fff; }
.place, .shelter { fill: #b3121b; stroke: #111; }
.place.dry, .shelter.dry { fill: #fff; }
.place.unknown, .shelter.unknown { fill: #f6c244; stroke-dasharray: 2 2; }
.place.wet text, .place.maybe_wet text, .shelter.wet text { fill: #fff; }
.map .path text, .map .scale text { stroke: #fff; stroke-width: 3; paint-order: stroke; }
.map .scale text { text-anchor: start; }
</style>
