<svg width="0" height="0" style="position: absolute">
<pattern id="stripes" width="4" height="4" patternUnits="userSpaceOnUse"><path fill="#e3f1fb" d="M0 0H4V4H0z"/><path fill="#5aa7dd" d="M0 0H4V1.6H0z"/></pattern>
<pattern id="checks" width="5" height="5" patternUnits="userSpaceOnUse"><path fill="#fde9b8" d="M0 0H5V5H0z"/><path stroke="#8a6d1d" stroke-width="0.7" d="M0 0L5 5M5 0L0 5"/></pattern>
</svg>
<p class="legend">
<span><svg viewBox="0 0 24 16"><path class="land river" d="M0 0H24V16H0z"/></svg> River</span>
<span><svg viewBox="0 0 24 16"><path class="land wet" d="M0 0H24V16H0z"/></svg> Under water</span>
<span><svg viewBox="0 0 24 16"><path class="land maybe_wet" d="M0 0H24V16H0z"/></svg> May be under</span>
<span><svg viewBox="0 0 24 16"><path class="land unknown" d="M0 0H24V16H0z"/></svg> Height unknown</span>
<span><svg viewBox="0 0 24 16"><path class="bank" d="M0 8H24"/></svg> Embankment</span>
<span><svg viewBox="0 0 24 16"><path class="way dry" d="M0 8H24"/></svg> Dry path</span>
<span><svg viewBox="0 0 24 16"><path class="way wet" d="M0 8H24"/></svg> Cut path</span>
<span><svg viewBox="0 0 24 16"><path class="way unknown" d="M0 8H24"/></svg> Path of unknown height</span>
<span><svg viewBox="0 0 24 16"><g class="start"><path d="M12 1L19 14H5z"/></g></svg> Routes start here</span>
<span><svg viewBox="0 0 24 16"><g class="place dry"><circle cx="12" cy="8" r="7"/></g></svg> Dry place</span>
<span><svg viewBox="0 0 24 16"><g class="place wet"><circle cx="12" cy="8" r="7"/></g></svg> Place that is or may be under</span>
<span><svg viewBox="0 0 24 16"><g class="place unknown"><circle cx="12" cy="8" r="7"/></g></svg> Unknown</span>
<span><svg viewBox="0 0 24 16"><g class="shelter dry"><rect x="5" y="1" width="14" height="14"/></g></svg> Shelter in reach</span>
<span><svg viewBox="0 0 24 16"><g class="shelter wet"><rect x="5" y="1" width="14" height="14"/></g></svg> Shelter cut off</span>
<span>North is up.</span>
</p>
