@import "stet/look";
@import "./styles/layout.css";
@import "./styles/controls.css";
@import "./styles/drawing.css";
@import "./styles/report.css";
@import "./styles/narrow.css";
@import "./styles/paper.css";

@palette { color: #1f6f6b; gray: warm }

:root {
  --font-heading: "Iowan Old Style", "Palatino Linotype", Palatino, Georgia, "Liberation Serif", serif;
  --font-size: 14px;

  --paper: light-dark(#f6f0e3, #1d1b18);
  --panel: light-dark(#fffdf8, #262320);
  --grid: light-dark(#e9e0cc, #282520);
  --ink: light-dark(#3a2f24, #e8dfcf);

  --bone: light-dark(#b08d62, #9c7c55);
  --bone-dark: #4a3420;
  --rubber: light-dark(#7cc6bd, #4c9f96);
  --rubber-edge: light-dark(#1f6f6b, #17413e);
  --fragile: light-dark(#8a35c9, #b468ee);
  --wax: light-dark(#f59cc4, #dc7fab);
  --wax-edge: #8f2458;
  --trouble: light-dark(#d3271c, #ff6457);
  --caution: light-dark(#e58a00, #ffb02e);
  --warned: light-dark(#b26200, #ffb02e);
  --air: light-dark(#1769d2, #6db1ff);
}

/* Each shell has its own tint, in the drawing and in the report. */
.tint-0 { --tint: #f3d9a4; }
.tint-1 { --tint: #c9d6ec; }
.tint-2 { --tint: #f0c8b8; }
.tint-3 { --tint: #d3e0b4; }
.tint-4 { --tint: #e2cfe6; }
.tint-5 { --tint: #ece6c9; }
.tint-6 { --tint: #bfdfe4; }
.tint-7 { --tint: #dccdbd; }
