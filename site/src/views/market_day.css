.market {
  position: relative;
  place-self: center;
  display: grid;
  grid-template-columns: minmax(0, 1fr) 330px;
  gap: 14px 26px;
  width: min(1080px, 100% - 16px);
  margin: 8px 0;
  padding: 20px;
  box-shadow: 0 0 0 200vmax #3b2a2077;
  animation: arrive 0.5s ease-out;
}

@keyframes arrive {
  from { opacity: 0; }
}

.stall { width: 100%; height: 100%; min-height: 410px; border-radius: 12px; }

.results { display: flex; flex-direction: column; gap: 10px; }

@media (max-width: 760px) {
  .market { grid-template-columns: minmax(0, 1fr); padding: 12px; }
  .stall { height: 58vw; min-height: 0; }
}
