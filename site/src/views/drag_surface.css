.surface { position: absolute; inset: 0; outline-offset: -3px; touch-action: none; user-select: none }
.can-grab { cursor: grab }
.holding { cursor: grabbing }
