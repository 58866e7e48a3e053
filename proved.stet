// Has `stet prove` show that no index, sum or range check in the package can fail. Nothing imports
// this file. In timegrant.stet the same line would bind each user's release too, which can't use
// the Coordinator's claims to meet it.

must only panic explicitly

import ./timegrant
