.who, .slope { display: inline-flex; align-items: center; gap: 0.4rem; vertical-align: top }
.who { white-space: normal; overflow-wrap: anywhere }
.reversed { color: var(--alarm); font-weight: 600 }
.reversed small { color: inherit; font-weight: 400 }

.unit { margin: 0.25rem 0.4rem 0; color: var(--muted-foreground); font-size: 0.8rem; text-align: end; overflow-wrap: anywhere }

/* On the narrowest phones, three decimals would leave too little room for "Everyone". */
@media (max-width: 22.4rem) {
  .who, .slope { gap: 0.15rem }
}
