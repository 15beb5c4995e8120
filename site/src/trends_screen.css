.pickers { max-width: 100% }
select { width: auto; max-width: min(18rem, 100%) }
