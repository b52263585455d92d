# The Mill at Ashby

## 1 The site

The weir[^1] is older than the mill[^4] and its pond.[^2] Sections 3–5 describe
the works, which figures 1 and 2 show. Section 2 has the accounts.

## 4 The wheel

![Figure 2: The wheel](wheel.png)

### 3.1 Repairs

The buckets were replaced twice (see note 4 and figure 2b).

## 5 The stones

## 3 The race

![Figure 1: The race](race.png)

It was relined with the repairs of section
3.1. The survey calls it `section 3`.

[^1]: Named in a deed of 1340.
[^2]: Dug in 1801.
[^4]: Rebuilt in 1790.
