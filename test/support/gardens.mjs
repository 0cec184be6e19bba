// Saves for the scripts to open.
import { readFileSync } from "node:fs"

// This is `overgrown(1)` from helpers/gardens.tests. Echo 8 wears 18 genes, whose repeats take nine rows.
export const overgrown = JSON.parse(readFileSync(new URL("nine_rows.json", import.meta.url)))
