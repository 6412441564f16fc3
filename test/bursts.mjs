#!/usr/bin/env node
// Asks for the blue sheet while the pink one is still being made.
import { inPage } from "./support/chromium.mjs";

await inPage(async ({ press, choose, downloaded }) => {
  for (const label of ["Print", "Border"]) await choose(label);
  for (const label of ["Pink sheet", "Download PNG", "Blue sheet", "Download PNG"]) await press(label);
  for (const ink of ["pink", "blue"]) await downloaded(`feathers-border-${ink}.png`);
});
