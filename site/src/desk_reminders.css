/* Keeps the button that calls the award off from looking like a part of this. */
.reminders { margin-bottom: 3rem }
