<style>
@page { size: A4; margin: 0 }
@page list { margin: 12mm 0 }
body { margin: 0; color: #24323a; font: 12px Helvetica, Arial, sans-serif }

/* A picture that overran its page at all, by rounding or a printer's margins, would add a blank one. */
svg { display: block; max-width: 100%; height: auto; max-height: 296.5mm; break-inside: avoid }
* + svg { break-before: page }
.name text { white-space: pre }

section { page: list; max-width: 186mm; padding: 0 12mm }
table { width: 100%; border-collapse: collapse }
tr { break-inside: avoid }
th, td { padding: 6px 4px; border-bottom: 1px solid #c9d9e0; text-align: left; vertical-align: top; white-space: nowrap }
th { border-bottom-color: #24323a }

/* Only a name and a route may wrap, and a long name leaves room for the routes. */
td:nth-child(2) { width: 20%; min-width: 8em; white-space: pre-wrap; overflow-wrap: anywhere }
td:last-child { min-width: 8em; white-space: normal }
</style>
