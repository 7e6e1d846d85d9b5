.spare-days { display: flex; gap: 0.75rem; align-items: center; }
label { display: flex; flex: none; gap: 0.5rem; align-items: center; }
input { width: 3.25rem; text-align: center; }
p { margin: 0; font-size: 0.875rem; }
