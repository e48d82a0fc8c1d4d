<g fill="#8a4b14">
<path d="M6 -4 Q0 -30 42 -36 M6 4 Q0 30 42 36 M82 -3 L100 -9 M82 3 L100 9" fill="none" stroke="#8a4b14" stroke-width="1.8"/>
<path d="M24 -8 L21 -18 L13 -19 M24 8 L21 18 L13 19 M33 -8 L35 -20 L43 -24 M33 8 L35 20 L43 24 M72 -27 L90 -20 L97 -26 M72 27 L90 20 L97 26" fill="none" stroke="#8a4b14" stroke-width="2.8"/>
<path d="M44 -6 Q50 -24 73 -28 Q64 -12 44 -6 M44 6 Q50 24 73 28 Q64 12 44 6"/>
<ellipse cx="10" cy="0" rx="10" ry="9"/>
<ellipse cx="26" cy="0" rx="10" ry="10.5"/>
<ellipse cx="58" cy="0" rx="28" ry="12"/>
<path d="M36 -7 Q60 -8 78 0 Q60 8 36 7 Z" fill="#c9853f"/>
<path d="M36 0 H78" stroke="#8a4b14" stroke-width="1.5"/>
</g>
