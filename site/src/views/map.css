.continent {
  display: block;
  width: 100%;
  border-radius: 6px;
  background: linear-gradient(#f7e6c4, var(--paper) 30%);
  box-shadow: var(--lifted);
  user-select: none;
  touch-action: manipulation;
  -webkit-tap-highlight-color: transparent;
}

.undrawn { fill: none; stroke: #d8cbb0; stroke-width: 1.2; stroke-dasharray: 5 5; }
