/* Faces, in flesh and in metal. Each part is colored by a variable, which a penny sets to its alloy. */

.shared-shapes { position: absolute; width: 0; height: 0; }

.portrait {
  --skin: #f2cfae;
  --line: #5a3322;
  --locks: #74340f;
  --hair: color-mix(in srgb, var(--locks), #cfdcd8 var(--gray, 0%));
  --lips: #c45a52;
  --cloth: #7c1f30;
  --gilt: #e6b84c;
  --pearl: #fdf6e6;
  --jewel: #b3223c;
  stroke-linecap: round;
  stroke-linejoin: round;
}

.wears-hood { --cloth: #6b6450; }
.subject .portrait { --locks: #3d2a1c; --lips: #a8604e; --line: #42261a; }
.wears-garland { --cloth: #4c6fa3; --locks: #c9892e; }

.portrait :is(.skin, .hair, .cloth, .gold, .linen) { stroke: var(--line); stroke-width: 1.6; }
.portrait :is(.line, .crease, .brow, .strand, .pearls) { fill: none; stroke: var(--line); }
.portrait .skin { fill: var(--skin); }
.portrait .hair { fill: var(--hair); }
.portrait .cloth { fill: var(--cloth); }
.portrait .linen { fill: #eee5d0; }
.portrait .gold { fill: var(--gilt); }
.portrait .lips { fill: var(--lips); }
.portrait .blush { fill: url(#blush); }
.portrait .white { fill: var(--pearl); stroke: var(--line); stroke-width: 0.7; }
.portrait .iris { fill: var(--line); }
.portrait .jewel { fill: var(--jewel); }
.portrait .pearl { fill: var(--pearl); stroke: var(--line); stroke-width: 1; }
.portrait .pearls { stroke: var(--pearl); stroke-width: 6; stroke-dasharray: 0 8; }
.portrait .line { stroke-width: 1.5; }
.portrait .bold { stroke-width: 2.2; }
.portrait .brow { stroke-width: 2.4; stroke-opacity: 0.8; }
.portrait .crease { stroke-width: 1.3; stroke-opacity: 0.65; }
.portrait .strand { stroke-width: 1.3; stroke-opacity: 0.45; }

.issue-0 { --alloy: #7f9c8b; }
.issue-1 { --alloy: #d98a56; }
.issue-2 { --alloy: #e2bd55; }
.issue-3 { --alloy: #c6cbd2; }
.issue-4 { --alloy: #d9919b; }
.issue-5 { --alloy: #86a9cf; }
.issue-6 { --alloy: #b398cf; }

.metal {
  --bright: color-mix(in oklab, var(--alloy), #fff 38%);
  --dull: color-mix(in oklab, var(--alloy), #000 16%);
  --dark: color-mix(in oklab, var(--alloy), #000 58%);
}

.metal .portrait {
  --skin: var(--bright);
  --line: var(--dark);
  --hair: color-mix(in oklab, var(--dull), var(--bright) var(--gray));
  --lips: var(--dull);
  --cloth: var(--alloy);
  --gilt: var(--bright);
  --pearl: var(--bright);
  --jewel: var(--dark);
}

.metal .blush { display: none; }
.metal .blank { fill: var(--dull); stroke: var(--dark); stroke-width: 4; }
.metal .beads { fill: none; stroke: var(--bright); stroke-width: 5; stroke-linecap: round; stroke-dasharray: 0 9.3; }
.metal .relief { filter: drop-shadow(2px 3px 1.5px rgb(0 0 0 / 0.45)); }

.metal .legend {
  fill: var(--dark);
  font-size: 23px;
  font-weight: 700;
  letter-spacing: 4px;
  text-anchor: middle;
}

.penny { display: block; width: 100%; border-radius: 50%; box-shadow: 0 3px 8px rgb(0 0 0 / 0.45); }

.cameo {
  display: block;
  width: 100%;
  border-radius: 50%;
  background: radial-gradient(circle at 60% 35%, #5f8583, #27413f);
  box-shadow: 0 0 0 3px #b8903c, 0 4px 12px rgb(0 0 0 / 0.5);
}

.cameo.subject { background: radial-gradient(circle at 40% 35%, #cdb98d, #85704a); }
