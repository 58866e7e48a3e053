// Has `stet prove` show that no index, sum or range check in the package can fail. RELEASING.md
// says why this line needs a file of its own.

must only panic explicitly

import ./timegrant
