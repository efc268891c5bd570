-- Gives the sections in registrar.sql a term, and repeats them in the spring.

begin;
alter table sections add column term text default 'Fall';
insert into sections select id + 100, course, room, credits, 'Spring' from sections;

-- No room has two sections in one term.
create rule clash as
  select * from sections a join sections b on a.room = b.room and a.term = b.term where a.id < b.id;
commit;
