<svg xmlns="http://www.w3.org/2000/svg" width="720" height="440">
  <defs>
    <path id="pine" d="M0-200l20 48h-10l24 48h-13l27 52h-15l29 52H-62l29-52h-15l27-52h-13l24-48h-10z"/>
  </defs>
  <g fill="#1a1f48">
    <use href="#pine" transform="translate(0 300) scale(1.2)"/>
    <use href="#pine" transform="translate(95 300) scale(1.45)"/>
    <use href="#pine" transform="translate(200 300) scale(1.0)"/>
    <use href="#pine" transform="translate(310 300) scale(1.3)"/>
    <use href="#pine" transform="translate(420 300) scale(1.1)"/>
    <use href="#pine" transform="translate(520 300) scale(1.4)"/>
    <use href="#pine" transform="translate(630 300) scale(1.05)"/>
    <use href="#pine" transform="translate(720 300) scale(1.2)"/>
  </g>
  <g fill="#0e132f">
    <use href="#pine" transform="translate(48 300) scale(0.75)"/>
    <use href="#pine" transform="translate(150 300) scale(0.95)"/>
    <use href="#pine" transform="translate(255 300) scale(0.65)"/>
    <use href="#pine" transform="translate(365 300) scale(0.85)"/>
    <use href="#pine" transform="translate(470 300) scale(0.7)"/>
    <use href="#pine" transform="translate(575 300) scale(0.9)"/>
    <use href="#pine" transform="translate(675 300) scale(0.62)"/>
  </g>
  <rect y="298" width="720" height="142" fill="#0e132f"/>
</svg>
