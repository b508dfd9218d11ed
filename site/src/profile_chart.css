.keyed.recorded::before { height: 0; border-top: 2px dotted; border-radius: 0 }
.agreed { --phase: #fff }
.plots { display: flex; flex: 1; min-height: 0 }
#profile.select { cursor: crosshair }
#profile.move { cursor: grab }
.tools { display: flex; flex-basis: 100%; align-items: center; gap: 10px; margin-top: 4px }
.segmented { flex: none }
