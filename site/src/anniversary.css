.anniversary { background: var(--paper); color: #fff6dc; font-weight: 600 }
select { max-width: 14rem }
