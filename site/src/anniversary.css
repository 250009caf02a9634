.anniversary { background: #a3203f; color: #fff6dc; font-weight: 600 }
