<svg xmlns="http://www.w3.org/2000/svg" width="520" height="420" fill="#dfe4ff">
  <circle cx="126" cy="161" r="0.6" opacity="0.8"/>
  <circle cx="251" cy="85" r="0.6" opacity="0.3"/>
  <circle cx="16" cy="211" r="1.4" opacity="0.6"/>
  <circle cx="415" cy="397" r="0.6" opacity="0.45"/>
  <circle cx="272" cy="280" r="0.9" opacity="0.6"/>
  <circle cx="405" cy="94" r="0.6" opacity="0.6"/>
  <circle cx="115" cy="19" r="0.9" opacity="0.6"/>
  <circle cx="105" cy="90" r="0.9" opacity="0.6"/>
  <circle cx="327" cy="380" r="0.9" opacity="0.3"/>
  <circle cx="438" cy="316" r="0.9" opacity="0.8"/>
  <circle cx="265" cy="133" r="0.7" opacity="0.45"/>
  <circle cx="248" cy="149" r="0.6" opacity="0.6"/>
  <circle cx="9" cy="155" r="1.4" opacity="0.6"/>
  <circle cx="440" cy="397" r="1.4" opacity="0.45"/>
  <circle cx="217" cy="222" r="1.4" opacity="0.6"/>
  <circle cx="226" cy="237" r="0.7" opacity="0.45"/>
  <circle cx="162" cy="138" r="0.6" opacity="0.3"/>
  <circle cx="29" cy="242" r="0.9" opacity="0.8"/>
  <circle cx="364" cy="181" r="0.7" opacity="0.45"/>
  <circle cx="40" cy="217" r="0.7" opacity="0.8"/>
  <circle cx="147" cy="100" r="0.9" opacity="0.8"/>
  <circle cx="388" cy="307" r="0.9" opacity="0.45"/>
  <circle cx="469" cy="171" r="0.6" opacity="0.3"/>
  <circle cx="368" cy="123" r="0.9" opacity="0.45"/>
  <circle cx="68" cy="175" r="0.7" opacity="0.6"/>
  <circle cx="241" cy="19" r="0.6" opacity="0.6"/>
  <circle cx="363" cy="48" r="0.9" opacity="0.6"/>
  <circle cx="15" cy="171" r="0.9" opacity="0.6"/>
  <circle cx="500" cy="84" r="1.1" opacity="0.3"/>
  <circle cx="156" cy="322" r="0.7" opacity="0.8"/>
</svg>
