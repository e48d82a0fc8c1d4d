<g fill="#2b8a3e">
<path d="M27 -4 L31 -15 L21 -20 M27 4 L23 15 L14 17 M52 -2 L50 -15 L60 -21 M52 4 L58 16 L68 16" fill="none" stroke="#2b8a3e" stroke-width="4.5"/>
<path d="M21 -20 l-6 2 m6 -2 l-5 -4 m5 4 l0 -6 M14 17 l-5 -4 m5 4 l-6 2 m6 -2 l-2 6 M60 -21 l0 -6 m0 6 l6 -3 m-6 3 l6 3 M68 16 l5 -4 m-5 4 l6 2 m-6 -2 l2 6" fill="none" stroke="#2b8a3e" stroke-width="3"/>
<path d="M0 0 C3 -7 13 -11 20 -5 C30 -9 45 -10 57 -3 C70 3 77 2 84 -3 C91 -8 99 -7 100 3 C96 -4 91 -3 86 2 C78 9 66 9 55 7 C42 9 30 8 20 5 C13 11 3 7 0 0 Z"/>
<path d="M29 -1 h0.1 M37 2 h0.1 M42 -3 h0.1 M49 2 h0.1 M60 3 h0.1" stroke="#c5ec8f" stroke-width="3.4"/>
<path d="M10 -6 h0.1 M10 6 h0.1" stroke="#ffe066" stroke-width="5.4"/>
<path d="M10 -6 h0.1 M10 6 h0.1" stroke="#24323a" stroke-width="2.6"/>
</g>
